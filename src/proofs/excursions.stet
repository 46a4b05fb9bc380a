part of excursions

// Only unused pairs follow the open run.
proof fn open_run_is_true(rule: Rule, sent: [Sent]) {
  claim if open_run(rule, sent) is some(run) {
    is_true_to(rule, sent, run) and every at in run.last..sent.size { sent[at].pair is none }
  }

  if sent.size > 0 {
    before = sent[..sent.size - 1]
    open_run_is_true(rule, before)
  }
}

proof fn ended_runs_are_true(rule: Rule, sent: [Sent]) {
  claim every run in ended_runs(rule, sent) { is_true_to(rule, sent, run) }

  if sent.size > 0 {
    before = sent[..sent.size - 1]
    ended_runs_are_true(rule, before)
    open_run_is_true(rule, before)
  }
}

proof fn spanned_once(rule: Rule, sent: [Sent], at: Int) {
  require 0 <= at < sent.size and sent[at].pair is not none
  claim runs_in(rule, sent).count(run => run.first <= at + 1 <= run.last)
    == Int(breaks(rule, sent[at]))

  before = sent[..sent.size - 1]
  open_run_is_true(rule, before)
  ended_runs_are_true(rule, before)
  if at < before.size {
    spanned_once(rule, before, at)
  } else {
    prove ended_runs(rule, before).count(run => run.first <= at + 1 <= run.last) == 0
  }
}
