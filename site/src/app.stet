// The page. lab.stet has its state, and world.stet the tree that it shows.
import ./panel { Panel }
import ./stage { Stage }
import ./toolbar { Toolbar }

view Page() {
  <main class="dark">
    <Panel/>
    <Stage/>
    <Toolbar/>
  </main>
}
