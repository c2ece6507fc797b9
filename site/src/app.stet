// The page. Its parts and its state are in page/, and world.stet has the tree that it shows.
import browser
import widgets/dialog { ConfirmDialog }
import widgets/tooltips { Tooltips }
import ./page/answering
import ./page/guide { Guide }
import ./page/orders
import ./page/panel { Panel }
import ./page/stage { Stage }
import ./page/toolbar { Toolbar }
import ./page/work

// A tree that someone has worked on is never replaced without a yes.
claim before orders.give(change) {
  change is not :plant(_) or work.is_worked_on returned false or dialog.confirm returned true
}

view Page() {
  <main
    class="dark"
    on.keydown={guide.press(event)}
    on.pointerdown={answering.press(event)}
    on.pointerup={answering.lift(event)}
    on.mount={answering.guard_controls(element)}
  >
    <Panel/>
    <Stage/>
    <Toolbar/>
    if guide.is_open { <Guide/> }
    <ConfirmDialog/>
    <Tooltips/>
  </main>
}
