// The rules that each desk follows. A desk knows the diagram, and what it has been sent.
import ./diagram { Diagram, Step, StepId }
import ./event { Firing, Output, Wait }
import ./folder { Folder, Notice }
import ./message { Envelope, Link, Message }
import ./revision { Revision }

// What a desk is doing about a step that's open.
type Activity = waiting(Wait) | working(revision: Int, until: Int)

pub type Desk {
  name: Text,
  revision: Revision,
  folders: Map<StepId, Folder>,
  activities: Map<StepId, Activity> = Map(),
}

pub fn Desk.new(name: Str, diagram: Diagram, revision: Revision) -> Desk {
  own = diagram.steps.filter(step => step.desk == name)
  Desk { name, revision, folders: Map.of(own, step => (step.id, Folder.new())) }
}

pub fn Desk.receive(edit self, envelope: Envelope, edit out: Output) {
  match envelope.message {
    :notice(link, notice) => @receive_notice(link, notice, edit out)
  }
}

fn Desk.receive_notice(edit self, link: Link, notice: Notice, edit out: Output) {
  edit folder = @folders.get(link.to) else return
  if folder.file(link.from, notice) { out.record(@name, :filed(link, notice)) }
}

// Does one tick's work, once that tick's messages have been received.
pub fn Desk.tick(edit self, diagram: Diagram, edit out: Output) {
  for id in @folders.keys() { @attend(diagram, diagram.steps[id], edit out) }
}

// When the first of the papers that it's writing will be finished.
pub fn Desk.next_finish(self) -> Int? {
  @activities
    .filter_map((_, activity) => if activity is :working(_, until) { until } else { none })
    .min()
}

fn Desk.attend(edit self, diagram: Diagram, step: Step, edit out: Output) {
  folder = @folders[step.id]
  if not folder.is_open(step, @revision) { return }

  outcome = folder.ready_outcome(step, @revision) else return @wait(step, edit out)
  if outcome is :finished and @work(step, edit out) > out.now { return }

  @fire(diagram, step, edit out)
}

// Reports what the step is waiting for, whenever that changes.
fn Desk.wait(edit self, step: Step, edit out: Output) {
  folder = @folders[step.id]
  wait = Wait {
    step: step.id,
    revision: @revision.due[step.id],
    branches: step.branches.map(branch => (branch.from, folder.standing(branch.from, @revision))),
  }

  if @activities.get(step.id) is some(:waiting(reported)) and reported == wait { return }
  out.record(@name, :waiting(wait))
  @activities[step.id] = :waiting(wait)
}

// Starts the step's paper unless that's under way, and returns when it will be finished.
fn Desk.work(edit self, step: Step, edit out: Output) -> Int {
  due = @revision.due[step.id]
  if @activities.get(step.id) is some(:working(revision, until)) and revision == due {
    return until
  }

  finish = out.now + step.ticks
  @activities[step.id] = :working(due, finish)
  out.record(@name, :started(step.id, due, finish))
  finish
}

fn Desk.fire(edit self, diagram: Diagram, step: Step, edit out: Output) {
  edit folder = @folders[step.id]
  notice = folder.fire(step, @revision) else panic("attend found the step ready")
  inputs = step.branches.map(branch => (branch.from, folder.inputs[branch.from]))
  fields = if notice.outcome is :finished { step.inputs[..] } else { [] }
  paper = Map.of(fields, field => (field, @revision.values[field]))
  out.record(@name, :fired(Firing { step: step.id, notice, inputs, paper }))
  _ = @activities.swap_remove(step.id)

  for to in step.next {
    message = Message.notice(Link { from: step.id, to }, notice)
    out.sent.push(Envelope { from: @name, to: diagram.steps[to].desk, message })
  }
}
