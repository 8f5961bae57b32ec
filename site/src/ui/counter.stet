// The screen that the lead counts on. What she presses most is lowest, under her thumb.
import ./cage_card { CageCard }
import ./controls { Controls }
import ./stray_plan { StrayPlan }
import ./undo_line { UndoLine }

pub view Counter(on.finish, on.show_jobs) {
  <div class="counter">
    <CageCard on.show_jobs={on.show_jobs()}/>
    <StrayPlan/>
    <UndoLine/>
    <Controls on.finish={on.finish()}/>
  </div>
}
