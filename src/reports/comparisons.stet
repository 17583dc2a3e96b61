// `compare`, with a row for each survey that was compared.
import ../bundle { SurveyId }
import ../compare { Comparison }
import ../sheet { Row, Sheet, row_about }

spec fn comparison_row(id: SurveyId, comparison: Comparison) -> Row {
  repacks: [u8] = match comparison.repacks {
    some(true) => "yes"
    some(false) => "no"
    none => ""
  }

  row_about(id, match comparison.agreement {
    :same => ["same", repacks, ""]
    :different(how) => ["different", repacks, how]
    :both_reject(why) => ["both reject", repacks, why]
  })
}

pub fn comparisons(compared: [(SurveyId, Comparison)]) -> Sheet {
  claim result.rows == compared.map(each => comparison_row(each.0, each.1))

  var out = Sheet(["sender", "survey", "edition", "agreement", "repacks", "detail"])
  for (id, comparison) in compared {
    (agreement, detail): (Text, Text) = match comparison.agreement {
      :same => ("same", "")
      :different(how) => ("different", how)
      :both_reject(why) => ("both reject", why)
    }

    repacks = comparison.repacks.map(does => if does { "yes" } else { "no" }) else ""
    out.add_about(id, [agreement, repacks, detail])
  }

  out
}
