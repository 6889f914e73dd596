// Takes generated steps with both the daemon and the plain model, and compares them after each.
import ./machine {
  alarms, expect_ok, got_to_start, is_unsaved, machine_date, spawn, start_daemon, status,
  with_machine,
}
import server/scenarios { HostProcess, becomes_true, main_host, run_command, start_command, wait }
import ./model { Hours, Label, LongestSleep, Model, Pattern, Worker, date_of, shown }

with scenarios

type Step =
  | busy(Label, Worker)
  | done(Label, Worker)
  | die(Worker)
  | wake(Label, opens_in: Hours, length: Hours)
  | every(Label, Pattern)
  | run_on(Label, was_busy: Bool)  // It may be a job that has a claim of that name already.
  | cancel(Label)
  | restart
  | restart_two_days_later
  | restart_with(LongestSleep)  // The other restarts leave the option out.
  | fill_or_free_disk
  | idle     // until the warning, if one is to come
  | move_on  // to the next alarm if the machine sleeps, or else to the next hour

type Steps = List<Step> where it.size <= 12

// A `run --on` that has been given.
data Run { label: Label, pid: Int, process: HostProcess, has_job_ended: Bool = false }

type Comparison {
  daemon: HostProcess,
  model: Model = Model.new(),
  runs: List<Run> = [],
  expected_alarms: List<Text> = [],
}

fn compare_with_model(steps: List<Step>) {
  with_machine(has_own_ids: true, () => {
    var comparison = Comparison { daemon: start_daemon(model.options) }
    for pid in [70, 71] { spawn(pid) }
    wait(500ms)  // An occurrence that ends at 09:00 is over by now.
    for number, step in steps + [:move_on] {
      comparison.perform(step, number)
      comparison.settle()
      comparison.check()
    }
  })
}

// The step's `number` gives each new process its own ID or start time.
fn Comparison.perform(edit self, step: Step, number: Int) {
  match step {
    :busy(label, pid) => {
      expect_ok("busy {label.name} --pid {pid}")
      @model.busy(label, pid)
    }
    :done(label, pid) => expect_answer("done {label.name} --pid {pid}", @model.done(label, pid))
    :die(pid) => {
      spawn(pid, start_time: 2 + number)
      if @model.has_claims(pid) { wait(1600ms) }
      @model.die(pid)
    }
    :wake(label, opens_in, length) => {
      // This hour has begun, so a window can't end on it.
      from = @model.hour + opens_in
      until = max(from + length, @model.hour + 1)
      is_accepted = @model.wake(label, from, until)
      expect_answer("wake {label.name} {shown(from)} {shown(until)}", is_accepted)
    }
    :every(label, pattern) => {
      is_accepted = @model.schedule(label, pattern)
      expect_answer("every {label.name} {pattern.words(" --throughout")}", is_accepted)
    }
    :run_on(label, was_busy) => @run_on(label, was_busy, pid: 100 + number)
    :cancel(label) => expect_answer("cancel {label.name}", @model.cancel(label))
    :restart => @restart()
    :restart_two_days_later => @restart(hours_down: 49)
    :restart_with(hours) => @restart(longest_sleep: hours)
    :fill_or_free_disk => @fill_or_free_disk()
    :idle => @idle()
    :move_on => @move_on()
  }
}

fn expect_answer(arguments: Str, is_accepted: Bool) {
  if is_accepted { expect_ok(arguments) } else { expect run_command(arguments).exit_code == 1 }
}

fn Comparison.run_on(edit self, label: Label, was_busy: Bool, pid: Int) {
  spawn(pid)

  // A run that's to be refused would keep the claim, and any other gives it up or uses it.
  if was_busy and @model.has_schedule(label) { expect_ok("busy {label.name} --pid {pid}") }
  @runs.push(Run { label, pid, process: start_command("PID={pid} run --on {label.name} restic") })
  @model.run_on(label)
}

fn Comparison.restart(edit self, hours_down: Int = 0, longest_sleep: LongestSleep? = none) {
  @daemon.signal(:kill)
  if hours_down > 0 { main_host().move_clock(1h * hours_down) }
  @model.pass(hours_down)

  limit = longest_sleep.map(hours => "--longest-sleep {hours}h") else ""
  @daemon = start_daemon("{model.options} {limit}")
  if not @model.waiting.is_empty() { wait(1s) }
  @model.restart(longest_sleep)
}

fn Comparison.fill_or_free_disk(edit self) {
  @model.fill_or_free_disk()
  scenarios.set_disk_fault(if @model.is_disk_full { :full } else { :ok }, optional: true)
  if not @model.is_disk_full { expect becomes_true(5s, () => not is_unsaved()) }
}

fn Comparison.idle(self) {
  if @model.reason_to_stay_up() is some(reason) {
    wait(20s)
    expect status().starts_with("awake because {reason}\n")
  } else {
    expect becomes_true(11s, () => status().starts_with("warning"))
  }
}

fn Comparison.move_on(edit self) {
  @idle()
  if @model.reason_to_stay_up() is none { @sleep() } else { @model.pass(1) }

  main_host().move_clock(date_of(@model.hour) - machine_date())
  wait(1100ms)
  expect becomes_true(20s, () => not status().starts_with("sleeping"))
}

// Waits for the sleep to start, and moves the model on to its end.
fn Comparison.sleep(edit self) {
  var last_awake = machine_date()
  expect becomes_true(6s, () => {
    date = machine_date()
    is_asleep = status().starts_with("sleeping")
    if not is_asleep { last_awake = date }
    is_asleep
  })

  match @model.alarm() {
    :no_alarm => {
      @expected_alarms.push("none")
      @model.pass(1)
    }
    :waking(hour) => {
      @expected_alarms.push("{date_of(hour).seconds() - 45}")
      @model.pass(hour - @model.hour)
    }
    :limit(hours) => {
      // All that's known is that the sleep started between the last two looks.
      first_asleep = machine_date()
      expect becomes_true(1s, () => alarms().size > @expected_alarms.size)
      alarm = alarms()[@expected_alarms.size].to_int() else panic("there has to be an alarm")
      expect last_awake.seconds() <= alarm - 3600 * hours <= first_asleep.seconds()
      @expected_alarms.push("{alarm}")
      @model.pass(hours)
    }
  }
}

// Lets both act on the step. Each job that has started then ends at once.
fn Comparison.settle(edit self) {
  wait(100ms)
  @model.settle()
  for edit run in @runs {
    if run.process.exit_code() == got_to_start and not run.has_job_ended {
      expect_ok("done {run.label.name} --pid {run.pid}")
      run.has_job_ended = true
    }
  }
}

fn Comparison.check(self) {
  exits = @runs.filter_map(run => run.process.exit_code().map(code => (run.label.name, code)))
  started = @model.started.map(label => (label.name, got_to_start))
  refused = @model.refused.map(label => (label.name, 1))
  expect exits.sorted() == (started + refused).sorted()

  var lines = status().lines()[1..].map(line => "{line}")
  if @model.is_disk_full and is_unsaved() { _ = lines.remove(0) } else { expect @model.is_saved() }
  expect lines == @model.listing()
  expect alarms() == @expected_alarms
}

test "the daemon agrees with a plain model, through deaths, restarts and sleeps" (steps: Steps) {
  compare_with_model(steps)
}

test "the daemon agrees with a plain model once its disk has filled" (before: Step, after: Steps) {
  compare_with_model([before, :fill_or_free_disk] + after)
}

test "the daemon agrees with a plain model when jobs wait for two schedules" (
  film: Pattern,
  scrub: Pattern,
  steps: Steps,
) {
  compare_with_model(
    [:every(:film, film), :every(:scrub, scrub), :run_on(:film, false), :run_on(:film, true)]
      + steps
  )
}

test "the daemon agrees with a plain model when it has a longest sleep" (
  hours: LongestSleep,
  pattern: Pattern,
  steps: Steps,
) {
  compare_with_model([:restart_with(hours), :every(:film, pattern)] + steps)
}
