// The one world that the page shows.
import ./rules/town
import ./world { World }

pub var world = World(town.first_plan())

pub fn pass(seconds: F32) { @world.pass(seconds) }
