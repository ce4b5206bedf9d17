// A ring that shows what the tool would touch.
import gpu
import graphics { RenderPass }
import shading { Quad, Vec2, sqrt, vec2, white }
import ../hand { Hand }
import ./paint { Stage }

pub fn draw(edit pass: RenderPass, stage: Stage, hand: Hand) {
  spot = hand.spot else return
  radius = sqrt(F32(hand.tool.reach_squared) + 0.7)
  center = vec2(F32(spot.column), F32(spot.row)) + 0.5
  if center.y < -radius { return }

  pass.draw_quads(
    gpu.Buffer<Vec2>.of([center]),
    :alpha,
    at => Quad.square(at, radius + 1),
    (pixel, at) => {
      from_ring = ((pixel.position_2d() - at).length() - radius).abs()
      white.with_alpha(stage.cover(from_ring - stage.pixel) * 0.8)
    },
  )
}
