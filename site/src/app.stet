import ./level { Level }
import ./plate { Plate, Ware }
import ./puzzle
import ./scene
import ./wheel { Wheel }

view Page() {
  <main class="dark">
    for i, level in Level.all key i {
      plate = Plate { ..puzzle.deal(level, i).plate, ware: Ware.all[i] }
      <Wheel scene={scene.at_rest(plate)} label="{level.title} at rest" pixels={420}/>
      <Wheel scene={scene.flashed(plate, 24, 0)} label="{level.title} under the lamp" pixels={420}/>
    }
  </main>
}
