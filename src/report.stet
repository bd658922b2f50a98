// Puts together one hole's report: each method's total, and then its tables.
import printf
import ./columns
import ./comparison { Comparison }
import ./differences
import ./figures { Figure, GradePlaces, number_in }
import ./profile { Profile }
import ./rules { Stretch, selection_score }
import ./tables

pub fn of_hole(name: Str, comparison: Comparison, grade_places: GradePlaces? = none) -> Text {
  claim name.is_empty() or result.starts_with("Hole {printf.replace_control_chars(name)}\n")
  claim result.contains("New method: {summary(comparison.profile, comparison.best)}\n")
  claim result.contains("Old method: {summary(comparison.profile, comparison.greedy)}\n")
  claim comparison.best == comparison.uncapped
    or result.contains(
      "Without --max-stretches: {summary(comparison.profile, comparison.uncapped)}\n"
    )

  // The first table is of the whole best selection and its parts, and the second is of all the
  // differences.
  claim comparison.best.is_empty()
    or any tables.of_stretches(given, shown, parts, asked) returned table {
      given == comparison.profile
        and shown == comparison.best
        and parts == comparison.parts
        and asked == grade_places
        and any columns.lay_out(same) returned laid_out {
          same == table and result.contains(laid_out)
        }
    }

  claim comparison.best == comparison.greedy
    or any tables.of_differences(given, shown, asked) returned table {
      given == comparison.profile
        and differences.between(comparison.best, comparison.greedy) returned shown
        and asked == grade_places
        and any columns.lay_out(same) returned laid_out {
          same == table and result.ends_with(laid_out)
        }
    }

  profile = comparison.profile
  var text = if name.is_empty() { "" } else { "Hole {printf.replace_control_chars(name)}\n" }
  text.add("New method: {summary(profile, comparison.best)}\n")
  text.add("Old method: {summary(profile, comparison.greedy)}\n")
  if comparison.best != comparison.uncapped {
    text.add("Without --max-stretches: {summary(profile, comparison.uncapped)}\n")
  }

  spec table_start = text.size + 1
  if not comparison.best.is_empty() {
    table = tables.of_stretches(profile, comparison.best, comparison.parts, grade_places)
    text.add("\n{columns.lay_out(table)}")
  }

  found = differences.between(comparison.best, comparison.greedy)
  prove every difference in found { tables.can_show(profile, difference) } by {
    if profile.limits.max_stretches is none {
      differences.gain_is_never_negative(
        profile.samples, profile.limits, comparison.best, comparison.greedy, difference,
      )
    }
  }

  if not found.is_empty() {
    text.add("\n{columns.lay_out(tables.of_differences(profile, found, grade_places))}")
  } else if not comparison.best.is_empty() {
    text.add("\nThe methods agree.\n")
  }

  // This says where the first table is, since the prover can't search the text for it.
  prove every tables.of_stretches(_, _, _, _) returned table {
    any columns.lay_out(same) returned laid_out {
      same == table and appears_at(text.bytes, laid_out.bytes, table_start)
    }
  }

  text
}

fn summary(profile: Profile, stretches: [Stretch]) -> Text {
  proved require tables.are_allowed(profile, stretches)
  claim any score: Text {
    result == "{stretches.size.with_noun("stretch", "stretches")}, score {score}"
      and number_in(score.bytes, 18)
        == selection_score(profile.samples, profile.limits.cutoff, stretches)
  }

  score = Figure.of_score(profile.total_score(stretches)).text()
  "{stretches.size.with_noun("stretch", "stretches")}, score {score}"
}
