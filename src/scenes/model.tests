// A plain model of what clients are promised, written from README.md and NOTES.md. It shares no
// code with the daemon, and comparison.tests runs the two side by side.
//
// Its times are whole hours from the first day's midnight, and that day is a Monday.
import zone
import /src/helpers { utc }

// With so few of each, generated steps often meet the same name, process or hour.
pub type Label = film | scrub
pub type Worker = Int where 70 <= it <= 71
pub type Hours = Int where 0 <= it <= 3
pub type LongestSleep = Int where 2 <= it <= 4  // in hours

// The options of `serve` that the model assumes.
pub const options = "--break-even 90m --resume-time 45s"

// A schedule's days and times. It starts from 08:00 to 11:00, on each day or each Monday.
pub data Pattern { is_weekly: Bool, after_eight: Hours, length: Hours, is_throughout: Bool }

data Claim { label: Label, pid: Worker }

// A waking serves it at any hour from `from` to `deadline`.
data Window { label: Label, from: Int, until: Int, deadline: Int }

data Schedule {
  label: Label,
  pattern: Pattern,
  next: Int,
  stays_until: Int = 0,
  is_on_offer: Bool = false,
}

pub type Model {
  pub readonly hour: Int = 9,
  longest_sleep: LongestSleep? = none,
  pub readonly is_disk_full: Bool = false,
  claims: List<Claim> = [],
  saved_claims: List<Claim> = [],
  windows: List<Window> = [],
  schedules: List<Schedule> = [],
  saved_schedules: List<Schedule> = [],

  // The schedule of each `run --on`, by what has become of it.
  pub readonly waiting: List<Label> = [],
  pub readonly started: List<Label> = [],
  pub readonly refused: List<Label> = [],
}

// What a sleep's alarm is for.
pub type Alarm = no_alarm | waking(hour: Int) | limit(LongestSleep)

pub fn date_of(hour: Int) -> Moment { utc("03-01T00:00:00") + 1h * hour }

pub fn shown(hour: Int) -> Text { zone.format("%Y-%m-%dT%H:%M:%S+00:00", date_of(hour)) }

fn Pattern.period(self) -> Int {
  if @is_weekly { 7 * 24 } else { 24 }
}

pub fn Pattern.words(self, flag: Str) -> Text {
  times = [0, @length].map(hours => "{(8 + @after_eight + hours).zero_pad(2)}:00").join(" ")
  "{if @is_weekly { "mon" } else { "daily" }} {times}{if @is_throughout { flag } else { "" }}"
}

pub fn Model.new() -> Model { Model {} }

pub fn Model.busy(edit self, label: Label, pid: Worker) {
  @claims.push_unique(Claim { label, pid })
}

// This and the other commands that can be refused return whether they're accepted.
pub fn Model.done(edit self, label: Label, pid: Worker) -> Bool {
  was_held = @claims.has(Claim { label, pid })
  @claims.retain(held => held != Claim { label, pid })
  was_held
}

pub fn Model.wake(edit self, label: Label, from: Int, until: Int) -> Bool {
  if @is_disk_full { return false }
  @windows.push_unique(Window { label, from, until, deadline: until })
  true
}

pub fn Model.schedule(edit self, label: Label, pattern: Pattern) -> Bool {
  if @is_disk_full { return false }
  if @schedules.any(it => it.label == label and it.pattern == pattern) { return true }
  var next = 8 + pattern.after_eight
  while next + pattern.length <= @hour { next += pattern.period() }
  @schedules.retain(it => it.label != label)
  @schedules.push(Schedule { label, pattern, next })
  @schedules.sort_by(it => it.label.name)
  true
}

pub fn Model.cancel(edit self, label: Label) -> Bool {
  if @is_disk_full or not @pending().any(window => window.label == label) { return false }
  @windows.retain(window => window.label != label)
  @schedules.retain(it => it.label != label)
  true
}

pub fn Model.run_on(edit self, label: Label) { @waiting.push(label) }

pub fn Model.die(edit self, pid: Worker) {
  @claims.retain(held => held.pid != pid)
  @saved_claims.retain(held => held.pid != pid)
}

pub fn Model.restart(edit self, longest_sleep: LongestSleep?) {
  @longest_sleep = longest_sleep
  @claims = @saved_claims
  @schedules = @saved_schedules
}

pub fn Model.fill_or_free_disk(edit self) { @is_disk_full = not @is_disk_full }

pub fn Model.pass(edit self, hours: Int) { @hour += hours }

// Does what the daemon does unasked, after each step.
pub fn Model.settle(edit self) {
  @windows.retain(window => window.from > @hour)
  @open_occurrences()
  @end_waits()
  if not @is_disk_full {
    @saved_claims = @claims
    @saved_schedules = @schedules
  }
}

fn Model.open_occurrences(edit self) {
  for edit it in @schedules {
    while it.next <= @hour {
      it.is_on_offer = true
      if it.pattern.is_throughout { it.stays_until = it.next + it.pattern.length }
      it.next += it.pattern.period()
    }
  }
}

// Starts or refuses the runs that needn't wait any longer.
fn Model.end_waits(edit self) {
  for edit it in @schedules {
    if it.is_on_offer and @waiting.find(it.label) is some(at) {
      it.is_on_offer = false
      @started.push(@waiting.remove(at))
    }
  }

  @refused.append(@waiting.filter(label => not @has_schedule(label)))
  @waiting = @waiting.filter(label => @has_schedule(label))
}

pub fn Model.has_schedule(self, label: Label) -> Bool { @schedules.any(it => it.label == label) }

pub fn Model.has_claims(self, pid: Worker) -> Bool { @claims.any(held => held.pid == pid) }

pub fn Model.is_saved(self) -> Bool { @saved_claims == @claims and @saved_schedules == @schedules }

fn Model.pending(self) -> List<Window> {
  @windows + @schedules.map(it => {
    until = it.next + it.pattern.length
    deadline = if it.pattern.is_throughout { it.next } else { until }
    Window { label: it.label, from: it.next, until, deadline }
  })
}

// When all are open that can share a waking with the window that closes first.
fn first_waking(windows: [Window]) -> Int? {
  first_close = try windows.map(window => window.deadline).min()
  windows.map(window => window.from).filter(from => from <= first_close).max()
}

// What `status` should print after its first line, and any `unsaved` line.
pub fn Model.listing(self) -> List<Text> {
  var lines = @claims.map(held => "claim {held.label.name} by process {held.pid}")
  for it in @schedules {
    lines.push("schedule {it.label.name} {it.pattern.words(" throughout")}")
  }

  var left = @pending().sorted_by(window => window.from)
  while first_waking(left) is some(waking) {
    lines.push("waking {shown(waking)}")
    for window in left.filter(it => it.from <= waking) {
      lines.push("window {window.label.name} from {shown(window.from)} until {shown(window.until)}")
    }

    left.retain(window => window.from > waking)
  }

  lines
}

// The break-even time is 90 minutes, so a waking in the next hour is too soon to sleep for.
pub fn Model.reason_to_stay_up(self) -> Text? {
  if @claims.first() is some(held) { return "{held.label.name} is busy" }
  if @schedules.min_by(it => -it.stays_until) is some(last) and last.stays_until > @hour {
    return "{last.label.name} is scheduled until {shown(last.stays_until)}"
  }

  waking = try first_waking(@pending())
  if waking > @hour + 1 { return none }
  "a sleep before the waking at {shown(waking)} would be under the break-even time of 1h30m0s"
}

pub fn Model.alarm(self) -> Alarm {
  waking = first_waking(@pending())
  if @longest_sleep is some(hours) and not (waking is some(due) and due <= @hour + hours) {
    return :limit(hours)
  }

  if waking is some(hour) { :waking(hour) } else { :no_alarm }
}
