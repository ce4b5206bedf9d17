// The page: a picture of the park, with the controls under it.
import browser
import widgets/dialog { ConfirmDialog }
import widgets/shortcuts { Listener }
import widgets/toasts { ToastList }
import widgets/tooltips { Tooltips }
import ./sharing { BrowserCopier, Copier }
import ./shelving
import ./starting_over
import ./views/commands
import ./views/overlays { Gauge, Signs }
import ./views/toolbar { Toolbar }
import ./views/traces { Traces }
import ./visit
import ./world { World }

// Nothing is deleted from the shelf unasked.
claim before shelving.delete(_) { dialog.confirm returned true }

// Nothing opens a park except by the rule that protects the visitor's carving.
claim never uses World.open except [starting_over.carry_out]

with Copier = BrowserCopier {}

view Page() {
  var keys = Listener()

  <main
    class="dark"
    on.keydown={if @keys.press(event, commands.all) is some(shortcut) { commands.run(shortcut) }}
  >
    <section class="park">
      <canvas
        role="img"
        aria-label="A slice through a geyser basin, above hot rock. Drag underground to carve passages."
        on.mount={visit.show_on(element)}
        on.pointerdown={visit.press(event)}
        on.pointermove={visit.move(event)}
        on.pointerup={visit.lift(event, has_left: event.touch)}
        on.pointerleave={visit.lift(event, has_left: true)}
        on.pointercancel={visit.lift(event, has_left: true)}
      ></canvas>
      <hgroup>
        <h1>"Plumbing for a Geyser"</h1>
        <p>"Drag a throat down from the surface, and carve a chamber above the hot rock."</p>
      </hgroup>
      <Signs/>
      <Gauge/>
      if visit.has_gpu == false {
        <p class="alert warning">"This page needs WebGPU to draw the park."</p>
      }
    </section>
    <Toolbar/>
    <Traces/>
    <Tooltips/>
    <ToastList/>
    <ConfirmDialog/>
  </main>
}
