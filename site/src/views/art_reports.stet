// What each sheet brought, and the slots that were skipped.
import browser
import ../state/art_loading { Report }

pub view ArtReports() {
  <div class="reports" role="status">
    for report in art_loading.reports { <ArtReport report={report}/> }
  </div>
}

view ArtReport(report: Report) {
  first = report.first_count
  whose = if first == 1 { "piece got its" } else { "pieces got their" }

  <section
    class="report alert"
    on.mount={element.scroll_into_view(block: :nearest)}
    class.warning={not report.skipped.is_empty()}
  >
    <header class="row">
      <strong>{report.file_name}</strong>
      <button
        class="small end"
        aria-label="Dismiss the report on {report.file_name}"
        on.click={art_loading.dismiss(report.id)}
      >
        "Dismiss"
      </button>
    </header>
    <p>
      "{first.with_commas()} {whose} first art, and {report.different_count.with_commas()} got different art."
    </p>
    if not report.skipped.is_empty() {
      <ul>
        for skip in report.skipped {
          <li>"Slot {skip.number} was skipped: {skip.reason.label}."</li>
        }
      </ul>
    }
  </section>
}
