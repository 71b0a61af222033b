// Reads the code that a crew typed at one point, such as "EL1 ST".
import ./code_spec { Cable, CodeSpec, Meaning }

pub data FieldCode {
  cable: Cable,
  is_start: Bool,
  is_end: Bool,
  branch_target: Text?,  // A point's id, or a cable's name for its latest point.
  loses_signal: Bool,    // This is the last point before a gap.
  depth: F64?,
}

pub type CodeProblem =
  | unknown(word: Text)
  | ambiguous(word: Text, meanings: List<Meaning>)
  | no_cable
  | several(Kind)

// The kinds of word that a point may have only one of.
pub type Kind = cable | branch | depth

pub data BadCode { problems: List<CodeProblem> }

pub fn CodeProblem.message(self) -> Text {
  match self {
    :unknown(word) => "unknown code \"{word}\""
    :ambiguous(word, meanings) => {
      choices = meanings.map(meaning => describe(meaning)).join(" or ")
      "ambiguous code \"{word}\": it could be {choices}"
    }
    :no_cable => "the code names no cable"
    :several(kind) => "ambiguous code: it has more than one {kind.name}"
  }
}

fn describe(meaning: Meaning) -> Text {
  match meaning {
    :cable(cable) => "a cable ({cable.utility})"
    :start => "a start"
    :end => "an end"
    :branch(target) => "a branch from {target}"
    :lost => "a signal loss"
    :depth(_) => "a depth"
  }
}

// The words may come in any order.
pub fn read(codes: CodeSpec, words: [Str]) -> FieldCode {
  // Nothing is guessed: each word has exactly one meaning.
  claim if succeeds {
    every word in words { codes.meanings(word).size == 1 }
  }

  // A loss or a depth is recorded if a word says so, and not otherwise.
  claim if succeeds {
    result.loses_signal == any word in words { codes.meanings(word)[0] is :lost }
  }

  claim if succeeds and result.depth is not none {
    any word in words { codes.meanings(word)[0] is :depth(_) }
  }

  claim if succeeds {
    every word in words {
      if codes.meanings(word)[0] is :depth(typed) {
        result.depth is some(depth) and identical(depth, typed)
      }
    }
  }

  meanings = sole_meanings(codes, words)
  cables = meanings.filter_map(meaning => meaning.as_cable())
  if cables.size > 1 { fail BadCode { problems: [:several(:cable)] } }

  targets = meanings.filter_map(meaning => meaning.as_branch())
  if targets.size > 1 { fail BadCode { problems: [:several(:branch)] } }

  depths = meanings.filter_map(meaning => meaning.as_depth())
  if depths.size > 1 { fail BadCode { problems: [:several(:depth)] } }

  FieldCode {
    cable: cables.first() else fail BadCode { problems: [:no_cable] },
    is_start: meanings.any(meaning => meaning is :start),
    is_end: meanings.any(meaning => meaning is :end),
    branch_target: targets.first(),
    loses_signal: meanings.any(meaning => meaning is :lost),
    depth: depths.first(),
  }
}

// Returns the one meaning of each word, or fails with every word that has none or several.
fn sole_meanings(codes: CodeSpec, words: [Str]) -> List<Meaning> {
  claim succeeds == every word in words { codes.meanings(word).size == 1 }
  claim if succeeds {
    result.size == words.size
      and every at, word in words { identical(result[at], codes.meanings(word)[0]) }
  }

  var meanings = List<Meaning>(), problems = List<CodeProblem>()
  for at, word in words {
    invariant problems.is_empty() == every done in 0..at { codes.meanings(words[done]).size == 1 }
    invariant if problems.is_empty() {
      meanings.size == at
        and every done in 0..at { identical(meanings[done], codes.meanings(words[done])[0]) }
    }

    candidates = codes.meanings(word)
    match candidates {
      [] => problems.push(:unknown(word))
      [meaning] => meanings.push(meaning)
      else => problems.push(:ambiguous(word, candidates))
    }
  }

  if not problems.is_empty() { fail BadCode { problems } }
  meanings
}
