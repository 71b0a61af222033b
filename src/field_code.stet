// Reads the code that a crew typed at one point, such as "EL1 ST".
import ./code_spec { Cable, CodeSpec, Meaning, Object }

pub type FieldCode {
  pub readonly cable: Cable?,
  pub readonly is_start: Bool,
  pub readonly is_end: Bool,
  pub readonly branch_target: Text?,  // An id, or a cable's or object's name for its latest point.
  pub readonly loses_signal: Bool,    // This is the last point before a gap.
  pub readonly is_poor_fix: Bool,     // The position may be well off the cable.
  pub readonly depth: F64?,
  pub readonly object: Frozen<Object>?,  // Most points have none, so it's kept out of line.
}
  // A point with no cable is an object, and has none of the words that act on a cable.
  claim if @cable is none {
    @object is not none and not (@is_start or @is_end or @loses_signal) and @branch_target is none
  }

  claim if @object is some(object) and object.is_mark { @cable is none and @depth is none }

  // A poor fix is on a cable, and has none of the words that need a good position.
  claim if @is_poor_fix {
    @cable is not none and not (@is_start or @is_end) and @branch_target is none
  }

pub fn FieldCode.is_mark(self) -> Bool { @object is some(object) and object.is_mark }

pub type CodeProblem =
  | unknown(word: Text)
  | ambiguous(word: Text, meanings: List<Meaning>)
  | no_cable
  | asset_needs_cable
  | mark_not_alone
  | poor_fix_needs_cable
  | poor_fix_begins_or_ends
  | several(Kind)

// The kinds of word that a point may have only one of.
pub type Kind = cable | branch | depth | object

pub data BadCode { problems: List<CodeProblem> }

pub fn CodeProblem.message(self) -> Text {
  match self {
    :unknown(word) => "unknown code \"{word}\""
    :ambiguous(word, meanings) => {
      choices = meanings.map(meaning => describe(meaning)).join(" or ")
      "ambiguous code \"{word}\": it could be {choices}"
    }
    :no_cable => "the code names no cable"
    :asset_needs_cable => "the code has a start, end, loss or branch, but names no cable"
    :mark_not_alone => "a mark has to be the only word in its code"
    :poor_fix_needs_cable => "the code has a poor fix, but names no cable"
    :poor_fix_begins_or_ends =>
      "a poor fix can't have a start, end or branch, which need a good position"
    :several(kind) => "ambiguous code: it has more than one {kind.name}"
  }
}

fn describe(meaning: Meaning) -> Text {
  match meaning {
    :cable(cable) => "a cable ({cable.utility})"
    :start => "a start"
    :end => "an end"
    :branch(target) => "a branch from {target}"
    :lost => "a signal loss"
    :poor => "a poor fix"
    :depth(_) => "a depth"
    :object(object) if object.is_mark => "a mark ({object.object_type})"
    :object(object) => "an asset ({object.object_type})"
  }
}

// Whether one of the words has this meaning.
spec fn says(codes: CodeSpec, words: [Str], meaning: Meaning) -> Bool {
  any word in words { codes.gives(word, meaning) }
}

// Whether the code records all that the words say, and nothing else. Nothing is guessed, since each
// word has exactly one meaning.
pub spec fn is_reading(codes: CodeSpec, words: [Str], code: FieldCode) -> Bool {
  (every word in words { codes.fit_count(word) == 1 })
    and (every cable: Cable { says(codes, words, :cable(cable)) == (code.cable == cable) })
    and (every object: Object {
      says(codes, words, :object(object)) == (code.object is some(own) and own.value == object)
    })
    and says(codes, words, :start) == code.is_start
    and says(codes, words, :end) == code.is_end
    and says(codes, words, :lost) == code.loses_signal
    and says(codes, words, :poor) == code.is_poor_fix
    and (every target: Text {
      says(codes, words, :branch(target)) == (code.branch_target == target)
    })
    and every depth: F64 {
      says(codes, words, :depth(depth)) == identical(code.depth, some(depth))
    }
}

spec fn is_of_kind(codes: CodeSpec, word: Str, kind: Kind) -> Bool {
  match kind {
    :cable => any cable: Cable { codes.gives(word, :cable(cable)) }
    :branch => any target: Text { codes.gives(word, :branch(target)) }
    :depth => any depth: F64 { codes.gives(word, :depth(depth)) }
    :object => any object: Object { codes.gives(word, :object(object)) }
  }
}

// Whether each word has one meaning, with at most one of each kind among them, and they name a
// cable or else just an object and its depth. A mark has to be the only word, and a poor fix can't
// have a start, end or branch.
pub spec fn is_readable(codes: CodeSpec, words: [Str]) -> Bool {
  (every word in words { codes.fit_count(word) == 1 })
    and words.count(word => is_of_kind(codes, word, :cable)) <= 1
    and words.count(word => is_of_kind(codes, word, :branch)) <= 1
    and words.count(word => is_of_kind(codes, word, :depth)) <= 1
    and words.count(word => is_of_kind(codes, word, :object)) <= 1
    and ((any word in words { is_of_kind(codes, word, :cable) }) or is_lone_object(codes, words))
    and (if says(codes, words, :poor) {
      not says(codes, words, :start)
        and not says(codes, words, :end)
        and not any word in words { is_of_kind(codes, word, :branch) }
    })
    and every object: Object {
      if object.is_mark and says(codes, words, :object(object)) { words.size == 1 }
    }
}

spec fn is_lone_object(codes: CodeSpec, words: [Str]) -> Bool {
  (any word in words { is_of_kind(codes, word, :object) }) and every word in words {
    is_of_kind(codes, word, :object) or is_of_kind(codes, word, :depth)
  }
}

// Whether the problems name each word that's unknown or ambiguous.
spec fn names_unclear_words(codes: CodeSpec, words: [Str], problems: [CodeProblem]) -> Bool {
  every word in words {
    if codes.fit_count(word) == 0 {
      any problem in problems { problem is :unknown(named) and named == word }
    } else if codes.fit_count(word) > 1 {
      any problem in problems { problem is :ambiguous(named, _) and named == word }
    } else {
      true
    }
  }
}

// The words may come in any order.
pub fn read(codes: CodeSpec, words: [Str]) -> FieldCode {
  claim succeeds == is_readable(codes, words)
  claim if succeeds { is_reading(codes, words, result) }
  claim if fails BadCode(bad) {
    bad.problems.size > 0 and names_unclear_words(codes, words, bad.problems)
  }

  Lookup { meanings, problems } = look_up(codes, words)
  has_crowded_mark = words.size > 1 and meanings.any(is_mark)
  if not problems.is_empty() {
    // Most rules depend on what the unclear words were meant to be, but no word can go with a mark.
    if has_crowded_mark { fail BadCode { problems: problems + [:mark_not_alone] } }
    fail BadCode { problems }
  }

  draft = gather(meanings, has_crowded_mark)
  proof kinds_are_counted(codes, words, meanings)
  if draft.first_misfit() is some(problem) { fail BadCode { problems: [problem] } }

  proof firsts_are_all_that_is_said(codes, words, meanings)
  FieldCode {
    cable: draft.cables.first(),
    is_start: draft.is_start,
    is_end: draft.is_end,
    branch_target: draft.targets.first(),
    loses_signal: draft.loses_signal,
    is_poor_fix: draft.is_poor_fix,
    depth: draft.depths.first(),
    object: draft.objects.first().map(object => Frozen.of(object)),
  }
}

fn is_mark(meaning: Meaning) -> Bool { meaning is :object(object) and object.is_mark }

// The meanings of the words that have just one, and a problem for each of the others.
data Lookup { meanings: List<Meaning>, problems: List<CodeProblem> }

fn look_up(codes: CodeSpec, words: [Str]) -> Lookup {
  claim result.problems.is_empty() == every word in words { codes.fit_count(word) == 1 }
  claim if result.problems.is_empty() {
    result.meanings.size == words.size
      and every at, word in words { is_sole_meaning(codes, word, result.meanings[at]) }
  }

  claim names_unclear_words(codes, words, result.problems)

  var meanings = List<Meaning>(), problems = List<CodeProblem>()
  for at, word in words {
    invariant if problems.is_empty() {
      meanings.size == at
        and every done in 0..at { is_sole_meaning(codes, words[done], meanings[done]) }
    }

    // Each unclear word so far has its problem.
    invariant names_unclear_words(codes, words[..at], problems)

    candidates = codes.meanings(word)
    match candidates {
      [] => problems.push(:unknown(word))
      [_] => meanings.append(candidates)
      else => problems.push(:ambiguous(word, candidates))
    }
  }

  Lookup { meanings, problems }
}

// All that a code's words say, whether or not they go together.
data Draft {
  cables: List<Cable>,
  objects: List<Object>,
  targets: List<Text>,
  depths: List<F64>,
  is_start: Bool,
  is_end: Bool,
  loses_signal: Bool,
  is_poor_fix: Bool,
  has_crowded_mark: Bool,
}

fn gather(meanings: [Meaning], has_crowded_mark: Bool) -> Draft {
  Draft {
    cables: meanings.filter_map(meaning => meaning.as_cable()),
    objects: meanings.filter_map(meaning => meaning.as_object()),
    targets: meanings.filter_map(meaning => meaning.as_branch()),
    depths: meanings.filter_map(meaning => meaning.as_depth()),
    is_start: meanings.any(meaning => meaning is :start),
    is_end: meanings.any(meaning => meaning is :end),
    loses_signal: meanings.any(meaning => meaning is :lost),
    is_poor_fix: meanings.any(meaning => meaning is :poor),
    has_crowded_mark,
  }
}

// Returns why the words don't go together. The user is told only of the first rule that's broken,
// so the order here decides the message: `CP1 PF` is reported for its mark, not for its poor fix.
fn Draft.first_misfit(self) -> CodeProblem? {
  has_cable = not @cables.is_empty()
  has_object = not @objects.is_empty()
  begins_or_ends = @is_start or @is_end or not @targets.is_empty()
  acts_on_cable = begins_or_ends or @loses_signal

  if @objects.size > 1 { return :several(:object) }
  if @has_crowded_mark { return :mark_not_alone }
  if @cables.size > 1 { return :several(:cable) }
  if @is_poor_fix and not has_cable { return :poor_fix_needs_cable }
  if @is_poor_fix and begins_or_ends { return :poor_fix_begins_or_ends }
  if has_object and not has_cable and acts_on_cable { return :asset_needs_cable }
  if @targets.size > 1 { return :several(:branch) }
  if @depths.size > 1 { return :several(:depth) }
  if not has_cable and not has_object { return :no_cable }
  none
}

spec fn is_sole_meaning(codes: CodeSpec, word: Str, meaning: Meaning) -> Bool {
  every other: Meaning { codes.gives(word, other) == identical(other, meaning) }
}

proof fn kinds_are_counted(codes: CodeSpec, words: [Str], meanings: [Meaning]) {
  require meanings.size == words.size
  require every at, word in words { is_sole_meaning(codes, word, meanings[at]) }
  claim meanings.filter_map(meaning => meaning.as_cable()).size
    == words.count(word => is_of_kind(codes, word, :cable))
  claim meanings.filter_map(meaning => meaning.as_branch()).size
    == words.count(word => is_of_kind(codes, word, :branch))
  claim meanings.filter_map(meaning => meaning.as_depth()).size
    == words.count(word => is_of_kind(codes, word, :depth))
  claim meanings.filter_map(meaning => meaning.as_object()).size
    == words.count(word => is_of_kind(codes, word, :object))

  if words.size > 0 {
    last = words.size - 1
    kinds_are_counted(codes, words[..last], meanings[..last])
    prove codes.gives(words[last], meanings[last])

    // The last word adds to the same count on each side.
    prove (is_of_kind(codes, words[last], :cable) == (meanings[last] is :cable(_)))
      and (is_of_kind(codes, words[last], :branch) == (meanings[last] is :branch(_)))
      and (is_of_kind(codes, words[last], :depth) == (meanings[last] is :depth(_)))
      and (is_of_kind(codes, words[last], :object) == (meanings[last] is :object(_)))
  }
}

// Where there's at most one meaning of a kind, the first is the only one that the words have.
proof fn firsts_are_all_that_is_said(codes: CodeSpec, words: [Str], meanings: [Meaning]) {
  spec cables = meanings.filter_map(meaning => meaning.as_cable())
  spec objects = meanings.filter_map(meaning => meaning.as_object())
  spec targets = meanings.filter_map(meaning => meaning.as_branch())
  spec depths = meanings.filter_map(meaning => meaning.as_depth())

  require meanings.size == words.size
  require every at, word in words { is_sole_meaning(codes, word, meanings[at]) }
  require cables.size <= 1, objects.size <= 1, targets.size <= 1, depths.size <= 1

  claim every cable: Cable {
    says(codes, words, :cable(cable)) == (cables.first() == cable)
  }

  claim every object: Object {
    says(codes, words, :object(object)) == (objects.first() == object)
  }

  claim every target: Text {
    says(codes, words, :branch(target)) == (targets.first() == target)
  }

  claim every depth: F64 {
    says(codes, words, :depth(depth)) == identical(depths.first(), some(depth))
  }
}
