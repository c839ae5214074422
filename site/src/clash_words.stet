// Puts a clash into words: the two figures at odds, and where they come from.
import ./rules/clashes { Clash, Source }
import ./words { listed, questions, switch_name }

pub fn clash_title(clash: Clash) -> Text {
  if clash.is_of_the_paper() { "The whole paper" } else { clash.branch.name }
}

pub fn clash_detail(clash: Clash) -> Text {
  (paper, sources) = (clash.paper, clash.sources())

  // Turns, or a bank that the versions divide between them, needn't come to a whole number for
  // each.
  is_pooled = (paper.versions > paper.reach(1) and sources.any(source => source.limit == :bank))
    or (paper.versions > 1 and sources.any(source => source.limit == :turn))
  (divisor, span) = if is_pooled {
    (1, "in all the versions together")
  } else {
    (paper.versions, "in each version")
  }

  (need, room) = (clash.need / divisor, clash.room / divisor)
  origin = "That comes from {listed(sources.filter_map(it => source_text(it, is_pooled)) + turns_text(sources))}."

  match clash.conflict {
    :least_over_room => {
      least = clash.need / paper.versions
      takes = "Its least of {least} in each version takes {questions(need)}"
      if sources[0].branch.id == clash.branch.id {
        "{takes}, where it has {room} in the bank."
      } else {
        "{takes}, where its topics have room for {room}. {origin}"
      }
    }
    :turn_over_room => {
      is_bare = clash.branch.stock.total() == 0
      lack = match (is_bare, clash.branch.guarantee.most == 0) {
        (true, true) => "it has 0 in the bank and its most is 0"
        (true, false) => "it has 0 in the bank"
        (false, _) => "its most is 0"
      }

      "{switch_name} takes 1 question, where {lack}."
    }
    :need_over_most if is_pooled => "Its topics need {need} {span}, where its most of {room / paper.versions} in each version allows {room}. {origin}"
    :need_over_length if is_pooled => "Its subjects need {need} {span}, where {paper.versions} versions of {paper.length} have {room}. {origin}"
    :need_over_most => "Its topics need {need} {span}, where its most is {room}. {origin}"
    :need_over_length => "Its subjects need {need} {span}, where the paper has {room}. {origin}"
    :length_over_room =>
      "Its subjects have room for {room} of its {questions(need)} {span}. {origin}"
  }
}

// There's none for a turn, since they're listed together.
fn source_text(source: Source, is_pooled: Bool) -> Text? {
  each_version = source.places / source.paper.versions
  limit = match source.limit {
    :bank => "{source.branch.total_stock().total()} in the bank"
    :most if is_pooled => "at most {each_version} in each version"
    :most => "at most {each_version}"
    :least if is_pooled => "at least {each_version} in each version"
    :least => "at least {each_version}"
    :turn => return none
  }

  "{source.branch.name} ({limit})"
}

fn turns_text(sources: [Source]) -> List<Text> {
  names = sources.filter(source => source.limit == :turn).map(source => source.branch.name)
  if names.is_empty() { return [] }
  each_or_one = if names.size == 1 { "1" } else { "1 each" }
  ["{switch_name} ({each_or_one} for {listed(names)})"]
}
