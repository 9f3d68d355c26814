// What has been learned so far: the latest sample's effects, and what the failures share.
import ../news
import ../rules/findings { Findings, Survey }
import ../rules/investigation { Investigation }
import ../rules/practice
import ../rules/sheet { Carton, dates_of, in_common }
import ../wording
import ./names { ConditionName, Span }
import ./shoe { Shoe }

pub view Latest(investigation: Investigation, survey: Survey, findings: Findings) {
  live latest = news.latest(investigation, survey, findings)

  <div class="latest" id="latest" role="status">
    if practice.is_untouched(investigation) {
      <Shoe is_peeled={true} class="picture failed"/>
      <p>
        <b>"Customers have sent back pairs from two cartons."</b>
        " This practice plant has a hidden fault, and the page can flex each sample for you."
      </p>
    } else if @latest is some(report) {
      sample = report.sample
      <Shoe is_peeled={not sample.is_clean()} class="picture" class.failed={not sample.is_clean()}/>
      <p>
        <b>"Latest, carton {sample.carton.id}: {wording.sample_result(sample)}."</b>
        " {report.effects}"
      </p>
    } else {
      <Shoe is_peeled={false} class="picture"/>
      <p>"There are no samples yet. If you know of a carton that peeled, record that one first."</p>
    }
  </div>
}

pub view InCommon(failed: [Carton]) {
  live shared = in_common(failed)
  live dates = dates_of(failed)

  <p class="in-common">
    if failed.is_empty() {
      "No carton has failed yet."
    } else if @shared.is_empty() and @dates.is_empty() {
      "The {failed.size} failed cartons have nothing in common on the sheet."
    } else if @shared.is_empty() {
      "The {failed.size} failed cartons have no glue, press, mold or shift in common."
    } else {
      if failed.size == 1 {
        "The failed carton had "
      } else {
        "The {failed.size} failed cartons share "
      }
      for at, condition in @shared key at {
        if at > 0 {
          if at == @shared.size - 1 { " and " } else { ", " }
        }
        <ConditionName condition={condition}/>
      }
      "."
    }
    if @dates.first() is some(first) and @dates.last() is some(last) {
      " {if failed.size == 1 { "It was" } else { "They were" }} made"
      <Span from={first} to={last}/> "."
    }
  </p>
}
