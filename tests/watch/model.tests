// Compares a watch with a plain model, which keeps everything and has a new meter read each window.

import random
import variety { Meter, Report, Verdict, Watch }
import ../ranges { OneOfEightKeys, OneToFive }

data Settings { capacity: Int, window_size: Int, history: Int, drop: F64 }

// A report, with the drop at that time.
data Judged { report: Report<Int>, drop: F64 }

type Model {
  settings: Settings,
  unfinished: List<(Int, u64)> = [],
  windows: Int = 0,
  // Every window since it last relearned.
  judged: List<Judged> = [],
  // How many of those were already forgotten when the history last changed.
  forgotten: Int = 0,
  // Whether it had finished learning by then.
  had_learned: Bool = false,
}

fn Model.meter(self) -> Meter<Int> {
  var meter = Meter<Int>.new(@settings.capacity)
  for (key, random_number) in @unfinished { meter.add(key, random_number) }
  meter
}

fn Judged.is_alarming(self) -> Bool { @report.verdict is :lost | :still_lost }

fn Model.normal_bits(self) -> List<F64> {
  @judged.filter(window => not window.is_alarming()).map(window => window.report.reading.bits)
}

fn Model.remembered(self) -> List<F64> {
  copy @normal_bits()[@forgotten..].last_items(@settings.history)
}

fn Model.has_learned(self) -> Bool { @had_learned or @remembered().size == @settings.history }

fn Model.set_history(edit self, history: Int) {
  @had_learned = @has_learned()
  @forgotten = @normal_bits().size - @remembered().size
  @settings.history = history
}

fn Model.baseline(self) -> F64? {
  if not @has_learned() { return none }
  if @judged.last() is some(last) and last.is_alarming() { return last.report.baseline }

  var bits = @remembered()
  while bits.size > 2 {
    bits.remove(try bits.find_min_by(each => each))
    bits.remove(try bits.find_max_by(each => each))
  }

  bits.sum() / F64(bits.size)
}

// An alarm starts at the first report after the last normal one.
fn Model.starting_drop(self) -> F64 {
  last_normal = @judged.find_last_where(window => not window.is_alarming())
    else panic("a watch learns before any alarm")
  @judged[last_normal + 1].drop
}

fn Model.verdict(self, bits: F64) -> Verdict {
  baseline = @baseline() else return :learning
  if @judged.last() is some(last) and last.is_alarming() {
    if last.report.reading.bits - bits >= @settings.drop { return :lost }
    smaller_drop = min(@starting_drop(), @settings.drop)
    if baseline - bits < smaller_drop / 2.0 { :recovered } else { :still_lost }
  } else {
    if baseline - bits >= @settings.drop { :lost } else { :steady }
  }
}

fn Model.add(edit self, key: Int, random_number: u64) -> Report<Int>? {
  @unfinished.push((key, random_number))
  if @unfinished.size != @settings.window_size { return none }

  meter = @meter()
  reading = try meter.reading()
  @windows += 1
  report = Report {
    number: @windows,
    reading,
    dominant_key: meter.dominant_key(),
    baseline: @baseline(),
    verdict: @verdict(reading.bits),
  }

  @unfinished.clear()
  @judged.push(Judged { report, drop: @settings.drop })
  report
}

type Step =
  | add(OneOfEightKeys, u64)
  | read
  | relearn
  | set_history(OneToFive)
  | set_drop(quarters: OneToFive)

// Returns the verdicts that both gave.
fn expect_agreement(settings: Settings, steps: [Step]) -> Set<Verdict> {
  Settings { capacity, window_size, history, drop } = settings
  var watch = Watch<Int>.new(capacity, window_size, history, drop)
  var model = Model { settings }, verdicts = Set<Verdict>()
  for step in steps {
    match step {
      :add(key, random_number) => {
        report = watch.add(key, random_number)
        expect report == model.add(key, random_number)
        if report is some(given) { verdicts.add(given.verdict) }
      }
      :read => expect watch.unfinished_reading() == model.meter().reading()
      :relearn => {
        watch.relearn()
        model = Model { ..model, judged: [], forgotten: 0, had_learned: false }
      }
      :set_history(windows) => {
        watch.set_history(windows)
        model.set_history(windows)
      }
      :set_drop(quarters) => {
        watch.set_drop(F64(quarters) / 4.0)
        model.settings.drop = F64(quarters) / 4.0
      }
    }
  }

  verdicts
}

// Generated steps relearn too often for a long history to fill, or for an alarm to last. These
// seldom do, and only change the settings if they're given a chance of that.
fn long_run(seed: Int, change_chance: F64?) -> List<Step> {
  var rng = random.new(seed), key_count = 8
  List.filled_by(3000, _ => {
    if rng.chance(0.05) { key_count = [1, 2, 4, 8, 8][rng.below(5)] }
    if rng.chance(0.004) { return Step.relearn }
    if change_chance is some(chance) {
      if rng.chance(chance) { return Step.set_history(1 + rng.below(5)) }
      if rng.chance(chance) { return Step.set_drop(1 + rng.below(5)) }
    }

    if rng.chance(0.2) { return Step.read }
    Step.add(rng.below(key_count), rng.next())
  })
}

test "a watch agrees with the model" (
  steps: [Step],
  capacity: OneToFive,
  window_size: OneToFive,
  history: OneToFive,
) {
  settings = Settings { capacity, window_size, history, drop: each(0.5, 1.0) }
  _ = expect_agreement(settings, steps)
  _ = expect_agreement(settings, steps.filter(step => step is :add(_, _) | :read | :relearn))
}

test "a watch agrees with the model through many alarms, whether or not its windows overflow" {
  settings = Settings {
    capacity: each(1, 3, 8),
    window_size: each(4, 9),
    history: each(1, 2, 3, 4, 7),
    drop: each(0.5, 1.0),
  }

  steps = long_run(seed: 2027, change_chance: none)
  expect expect_agreement(settings, steps) == Set.of(Verdict.all)
}

test "a watch agrees with the model while its settings keep changing" {
  settings = Settings { capacity: each(3, 8), window_size: 4, history: 3, drop: 1.0 }

  // At the higher chance, there are often several changes within one window.
  change_chance = each(0.03, 0.3)
  steps = long_run(seed: each(0..5), change_chance)
  expect expect_agreement(settings, steps) == Set.of(Verdict.all)
}
