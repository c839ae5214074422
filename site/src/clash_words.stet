// Puts a clash into words: the two figures at odds, and where they come from.
import ./rules/clashes { Clash, Source }
import ./words { listed, questions }

pub fn clash_title(clash: Clash) -> Text {
  if clash.is_of_the_paper() { "The whole paper" } else { clash.branch.name }
}

pub fn clash_detail(clash: Clash) -> Text {
  (paper, sources) = (clash.paper, clash.sources())

  // A bank that the versions divide between them needn't come to a whole number for each.
  is_pooled = paper.versions > paper.reach(1) and sources.any(source => source.limit == :bank)
  (divisor, span) = if is_pooled {
    (1, "in all the versions together")
  } else {
    (paper.versions, "in each version")
  }

  (need, room) = (clash.need / divisor, clash.room / divisor)
  origin = "That comes from {listed(sources.map(source => source_text(source, is_pooled)))}."

  match clash.conflict {
    :least_over_room => {
      least = clash.need / paper.versions
      takes = "Its least of {least} in each version takes {questions(need)}"
      if sources[0].branch.id == clash.branch.id {
        "{takes}, where it has {room} in the bank."
      } else {
        "{takes}, where its topics have room for {room}. {origin}"
      }
    }
    :need_over_most => "Its topics need {need} {span}, where its most is {room}. {origin}"
    :need_over_length => "Its subjects need {need} {span}, where the paper has {room}. {origin}"
    :length_over_room =>
      "Its subjects have room for {room} of its {questions(need)} {span}. {origin}"
  }
}

fn source_text(source: Source, is_pooled: Bool) -> Text {
  each_version = source.places / source.paper.versions
  limit = match source.limit {
    :bank => "{source.branch.total_stock().total()} in the bank"
    :most if is_pooled => "at most {each_version} in each version"
    :most => "at most {each_version}"
    :least => "at least {each_version}"
  }

  "{source.branch.name} ({limit})"
}
