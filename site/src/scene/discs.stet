// A report's discs, whose areas show how much scorched by each stop.
import math { pi }
import shading { Rgba, Vec2, rgb, saturate }
import ../rules/report { Report }

// This is the same for all reports, so that their discs can be compared.
const units_per_square_span = 1000

pub data Disc { at: Vec2, radius: F32 }

pub fn discs_for(report: Report) -> List<Disc> {
  report.ranked().map(row => Disc {
    at: report.tried.plan.point_of(row.stop.place),
    radius: (F32(row.tally.scorched) / units_per_square_span / pi).sqrt(),
  })
}

// The track shows through a disc, and its rim is firmer.
pub fn Disc.color_at(self, point: Vec2, pixel_size: F32) -> Rgba {
  pixels_inside = (@radius - (point - @at).length()) / pixel_size
  rim = saturate(2 - pixels_inside)
  rgb(0.9, 0.2, 0.04).with_alpha(saturate(pixels_inside + 0.5) * (0.2 + rim * 0.7))
}
