// The screen that the lead counts on. What she presses most is lowest, under her thumb.
import ../desk
import ./cage_card { CageCard }
import ./undo_line { UndoLine }

pub view Counter() {
  <div class="counter">
    <CageCard/>
    <UndoLine/>
    <button class="primary" on.click={desk.write(:belongs(desk.cage))}>"Belongs"</button>
  </div>
}
