// Draws one frame of the park.
import browser
import graphics { Frame }
import shading { Camera2d, black }
import ../world { World }
import ./cursor
import ./daylight { Daylight }
import ./landscape
import ./ledges
import ./maps { Maps }
import ./paint { Stage }
import ./pools
import ./underground

pub fn draw(canvas: HTMLCanvasElement, camera: Camera2d, world: World) {
  (park, time) = (world.park, F32(world.seconds))
  frame = Frame.new(canvas)
  stage = Stage { camera, pixel: camera.size.y / F32(frame.height), time, day: Daylight.at(time) }
  maps = Maps(park.ground)
  frame.render_to_screen(black, (edit pass) => {
    pass.camera = camera
    pass.fill(pixel => {
      at = pixel.position_2d()
      if at.y < 0 { landscape.color_at(stage, at) } else { underground.color_at(stage, maps, at) }
    })

    world.motes.draw(edit pass, stage, maps)
    pools.draw(edit pass, stage, park.vents.all)
    world.onlookers.draw(edit pass, stage, park.vents.all)
    ledges.draw(edit pass, stage, park.terraces)
    world.plumes.draw(edit pass, stage)
    cursor.draw(edit pass, stage, world.hand)
  })
}
