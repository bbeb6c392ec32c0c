// What the caller asked about a list that may be damaged.

part proofs/inquiry

import ../answer_rules { is_true_finding_with }
import ../damage_rules {
  Choices, Fact, StepId, is_best_partial_with, is_complete_with, is_possible_with, is_reading_with,
  is_valid_with,
}
import ../untangle { Finding }
import ./foreign { Foreign }
import ./puzzle { Puzzle }

pub data Inquiry<Item, Step> {
  puzzle: Puzzle<Item, Step>,
  max_lost: Size,
  may_be_unfinished: Bool,
  foreign: Foreign,
}
