// A suite's counts of cases, pairs and results.
import json { Json }
import ./pairwise/ledger { Entry }
import ./state { State }

pub data PairCounts { total: Int, covered: Int, impossible: Int, undecided: Int }
pub data Progress { passed: Int, failed: Int, not_run: Int }

pub data Summary is Json {
  id: Text,
  name: Text,
  revision: Int,
  cases: Int,
  unsettled_cases: Int,
  pairs: PairCounts,
  results: Progress,
}

fn count_pairs(entries: [Entry]) -> PairCounts {
  // Each pair is in exactly one of the counts.
  claim result.total == entries.size
    and result.covered + result.impossible + result.undecided == result.total

  PairCounts {
    total: entries.size,
    covered: entries.count(entry => entry.status is :covered),
    impossible: entries.count(entry => entry.status is :impossible),
    undecided: entries.count(entry => entry.status is :undecided),
  }
}

pub fn summary(state: State, id: Str) -> Summary {
  suite = state.suite(id)
  pairs = state.read_pairs(id, count_pairs)
  outcomes = state.current.all().under(id).keys().map(key => state.outcome(key))
  results = Progress {
    passed: outcomes.count(outcome => outcome is some(:passed)),
    failed: outcomes.count(outcome => outcome is some(:failed)),
    not_run: outcomes.count(outcome => outcome is none),
  }

  Summary {
    id,
    name: suite.name,
    revision: suite.revision,
    cases: outcomes.size,
    unsettled_cases: suite.unsettled.size,
    pairs,
    results,
  }
}
