// The page. Its parts and its state are in page/, and world.stet has the tree that it shows.
import widgets/tooltips { Tooltips }
import ./page/guide { Guide }
import ./page/panel { Panel }
import ./page/stage { Stage }
import ./page/toolbar { Toolbar }

view Page() {
  <main class="dark" on.keydown={guide.press(event)}>
    <Panel/>
    <Stage/>
    <Toolbar/>
    if guide.is_open { <Guide/> }
    <Tooltips/>
  </main>
}
