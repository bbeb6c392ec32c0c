// Long logs that are written and then damaged here, so that the right answer is known.

import random
import untangle { Attribution, Fate, Owner, Reconstruction, Signatures, StepId }

// A foreign line has no step.
pub data Line { text: Text, step: StepId? }

pub fn Line.writer(self) -> Owner {
  if @step is some(id) { :source(id.source) } else { :stray }
}

pub data Log { scripts: List<List<Text>>, lines: List<Line> }

pub fn distinct_scripts(workers: Size, steps: Size) -> List<List<Text>> {
  List.filled_by(workers, worker => List.filled_by(steps, step => "job {worker}.{step}"))
}

pub fn scripts_with_oks(workers: Size, steps: Size) -> List<List<Text>> {
  List.filled_by(workers, worker => List.filled_by(steps, step => {
    if (step + worker) % 5 == 4 { "ok" } else { "job {worker}.{step}" }
  }))
}

pub fn shared_script(workers: Size, steps: Size) -> List<List<Text>> {
  List.filled(workers, List.filled_by(steps, step => "step {step}"))
}

pub fn jobs_with_shared_lines(workers: Size) -> List<List<Text>> {
  List.filled_by(workers, worker => ["start", "job {worker}", "ok", "done {worker}"])
}

// Each worker starts `apart` rounds after the one before, and a foreign line may follow every few.
pub fn Log.in_rounds(
  take scripts: List<List<Text>>,
  apart: Size = 0,
  noise_every: Size? = none,
) -> Log {
  var log = Log { scripts, lines: [] }
  for round in 0..log.scripts[0].size + apart * (log.scripts.size - 1) {
    for source in 0..log.scripts.size { log.write(source, round - apart * source) }
    if noise_every is some(rounds) and round % rounds == rounds - 1 {
      log.add_foreign(log.lines.size)
    }
  }

  log
}

// The same, but it's chance that says who writes next, or that one of the lines of noise does.
pub fn Log.at_random(
  take scripts: List<List<Text>>,
  edit rng: random.Rng,
  apart: Size = 0,
  noise: Size = 0,
) -> Log {
  var turns = List.filled(noise, Owner.stray)
  for source, script in scripts { turns.grow_by(script.size + apart * source, :source(source)) }
  rng.shuffle(edit turns)

  var next = List.filled_by(scripts.size, source => -apart * source)
  var log = Log { scripts, lines: [] }
  for writer in turns {
    if writer is :source(source) {
      log.write(source, next[source])
      next[source] += 1
    } else {
      log.add_foreign(log.lines.size)
    }
  }

  log
}

// A random order that's the same in every run.
pub fn Log.shuffled(scripts: List<List<Text>>, noise: Size = 0) -> Log {
  var rng = random.new(1)
  Log.at_random(scripts, edit rng, noise: noise)
}

fn Log.write(edit self, source: Size, step: Int) {
  text = @scripts[source].get(step) else return
  @lines.push(Line { text, step: StepId { source, step } })
}

pub fn Log.add_foreign(edit self, at: Size) {
  @lines.insert(at, Line { text: "foreign {@lines.size}", step: none })
}

pub fn Log.add_noise(edit self, edit rng: random.Rng, count: Size) {
  for _ in 0..count { @add_foreign(rng.below(@lines.size + 1)) }
}

pub fn Log.lose(edit self, source: Size, step: Size) {
  @lines.retain(line => line.step != StepId { source, step })
}

// Writes the lines in start..end again, just after them.
pub fn Log.repeat(edit self, start: Size, end: Size) { @lines = @lines[..end] + @lines[start..] }

pub fn Log.texts(self) -> List<Text> { @lines.map(line => line.text) }

pub fn Log.writers(self) -> List<Owner> { @lines.map(line => line.writer()) }

// The signatures on every line of these workers.
pub fn Log.signed_by(self, signers: [Int]) -> Signatures {
  var signed = Signatures()
  for index, line in @lines {
    if line.step is some(id) and signers.has(id.source) { signed[index] = id.source }
  }

  signed
}

pub fn Log.attributed(self, max_strays: Size, signed: Signatures = Map()) -> Attribution {
  outcome = untangle.attribute(
    @lines,
    @scripts,
    (line, step) => line.text == step,
    max_strays,
    signed: signed,
  )
  :complete(found) = outcome else panic("not attributed")
  found
}

pub fn Log.reconstructed(
  self,
  max_strays: Size,
  max_lost: Size = 0,
  may_be_unfinished: Bool = false,
  signed: Signatures = Map(),
) -> Reconstruction {
  finding = untangle.reconstruct(
    @lines,
    @scripts,
    (line, step) => line.text == step,
    max_strays,
    max_lost: max_lost,
    may_be_unfinished: may_be_unfinished,
    signed: signed,
  )

  :complete(found) = finding else panic("not reconstructed")
  found
}

// The steps that have a fate in some valid reading.
pub fn steps_that_may_be(found: Reconstruction, fate: Fate) -> List<StepId> {
  var steps = List<StepId>()
  for source, script in found.fates {
    for step, fates in script {
      if fates.has(fate) { steps.push(StepId { source, step }) }
    }
  }

  steps
}

// Expects that just these steps may be lost, and that all others are certainly seen.
pub fn expect_seen_but_for(found: Reconstruction, may_be_lost: [StepId]) {
  expect steps_that_may_be(found, :lost) == may_be_lost
  expect steps_that_may_be(found, :not_reached).is_empty()
}
