// The screen that the lead counts on. What she presses most is lowest, under her thumb.
import ./cage_card { CageCard }
import ./controls { Controls }
import ./stray_plan { StrayPlan }
import ./undo_line { UndoLine }

pub view Counter(on.finish) {
  <div class="counter">
    <CageCard/>
    <StrayPlan/>
    <UndoLine/>
    <Controls on.finish={on.finish()}/>
  </div>
}
