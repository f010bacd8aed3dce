// Makes the canoe's plans in a worker, since a search of the whole sea takes longer than a frame.
import worker
import ./canoe/chart { Chart }
import ./canoe/passage { Plan, Question }

var finished: Plan? = none

pub action start_planning(chart: Chart, question: Question) {
  skip if running

  // A page that can't load its worker does the job itself.
  @finished = (await worker.run(() => Plan(chart, question))) else Plan(chart, question)
}

pub fn take_plan() -> Plan? { @finished.take() }
