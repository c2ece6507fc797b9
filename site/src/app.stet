// The page. Its parts and its state are in page/, and world.stet has the tree that it shows.
import ./page/panel { Panel }
import ./page/stage { Stage }
import ./page/toolbar { Toolbar }

view Page() {
  <main class="dark">
    <Panel/>
    <Stage/>
    <Toolbar/>
  </main>
}
