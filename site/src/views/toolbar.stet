// The row of controls under the picture.
import icons { Icon }
import widgets/menus { Menu, MenuItem }
import ../draw/camera
import ../rules/grid
import ../rules/rock { Tool }
import ../rules/scenes { Scene }
import ../starting_over
import ../visit
import ../world { Pace }
import ./guide { Guide }
import ./share { Share }
import ./shelf { MyParks }

pub data ToolTag { label: Str, tip: Str }

pub fn tag_of(tool: Tool) -> ToolTag {
  match tool {
    :throat => ToolTag { label: "Throat", tip: "A narrow passage, which traps heat below it" }
    :chamber => ToolTag { label: "Chamber", tip: "A wide hollow, where water can circulate" }
    :fill => ToolTag { label: "Fill", tip: "Put plain stone back" }
    :heat => ToolTag { label: "Hot rock", tip: "Heats and dries the ground around it" }
    :gravel => ToolTag { label: "Wet gravel", tip: "Lets cold groundwater in quickly" }
  }
}

pub view Toolbar() {
  var shows_guide = false

  <div class="toolbar row">
    <div class="segmented" role="group" aria-label="Tool">
      for tool in Tool.all { <ToolButton tool={tool}/> }
    </div>
    <button
      class="ghost icon"
      aria-label="Undo"
      data-tip="Undo"
      disabled={not visit.can_undo}
      on.click={visit.undo()}
    >
      <Icon name={icons.undo_2}/>
    </button>
    <PaceButton pace={:paused} label="Pause"><Icon name={icons.pause}/></PaceButton>
    <PaceButton pace={:fast} label="Fast forward"><Icon name={icons.fast_forward}/></PaceButton>
    <div class="middle">
      <small class="legend muted">"Water 10 °C"<i></i>"150 °C"</small>
      if camera.is_cropped(visit.shown) {
        <input
          class="walk"
          type="range"
          aria-label="Walk along the basin"
          min="0"
          max={grid.columns}
          value={visit.focus}
          on.input={visit.walk_to(value)}
        />
      }
    </div>
    <SceneMenu/>
    <MyParks/>
    <Share/>
    <button class="ghost minor" aria-label="Field guide" on.click={@shows_guide = true}>
      <Icon name={icons.book_open}/><span class="tool-name">"Field guide"</span>
    </button>
    if @shows_guide { <Guide on.close={@shows_guide = false}/> }
  </div>
}

view ToolButton(tool: Tool) {
  tag = tag_of(tool)

  <button
    aria-label={tag.label}
    aria-pressed={visit.tool == tool}
    data-tip={tag.tip}
    on.click={visit.pick_up(tool)}
  >
    match tool {
      :throat => <Icon name={icons.pickaxe}/>
      :chamber => <Icon name={icons.circle_dashed}/>
      :fill => <Icon name={icons.brick_wall}/>
      :heat => <Icon name={icons.flame}/>
      :gravel => <Icon name={icons.droplets}/>
    }
    <span class="tool-name">{tag.label}</span>
  </button>
}

view PaceButton(pace: Pace, label: Str, children: view()) {
  <button
    class="ghost icon"
    aria-label={label}
    data-tip={label}
    aria-pressed={visit.pace == pace}
    on.click={visit.toggle(pace)}
  >
    children()
  </button>
}

view SceneMenu() {
  <Menu class="ghost" aria-label="Start over">
    view label() {
      <Icon name={icons.map}/><span class="tool-name">"Start over"</span>
    }
    for scene in Scene.all {
      <MenuItem on.click={starting_over.propose(:scene(scene))}>{scene.title}</MenuItem>
    }
  </Menu>
}
