// Makes the canoe's plans in a worker, since a search of the whole sea takes longer than a frame.
import worker
import ./canoe/conditions { Conditions, Paddling }
import ./canoe/passage { Plan, Question }
import ./world { World }

var finished: Plan? = none

pub fn keep_plan_fresh(edit world: World, paddling: Paddling, is_paused: Bool) {
  claim world.has_right_plan() and world.has_safe_plan(paddling) and world.shows_its_hold(paddling)

  (conditions, question) =
    world.review_voyage(paddling, @finished.take(), is_paused: is_paused) else return
  start_planning(conditions, question)
}

action start_planning(conditions: Conditions, question: Question) {
  skip if running

  proved require conditions.paddling == question.paddling

  // A page that can't load its worker does the job itself.
  @finished = (await worker.run(() => Plan(conditions, question))) else Plan(conditions, question)
}
