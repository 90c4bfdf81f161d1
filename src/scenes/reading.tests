// Which messages are read as reports. src/bounce.tests tries the reader by itself.
import server/scenarios
import ../samples {
  all_three, alumnus, ann, ann_and_bo, ann_failed, attached, cut_short_after, cy, entry,
  report_of_parts, sample, sample_with_preamble, sample_with_text, status_part, without_report_type,
}
import ./helpers {
  deliver, expect_newest_report, history, mailing_list, outcomes, pat, put_list, standing,
  with_server,
}

with scenarios

// ## Reports with no report-type

const untyped = without_report_type(
  report_of_parts([status_part([entry(cy, "failed", "5.1.1"), entry(ann, "failed", "4.4.7")])], "b")
)

test "a report with no report-type is read like any other" {
  with_server(() => {
    _ = put_list(all_three)
    _ = deliver(untyped)
    expect_newest_report(is_readable: true, suspended: 1)
    expect mailing_list() == "{ann}\n{alumnus}\n"
  })
}

test "a report is unreadable with a wrong or empty report-type, another type or no closing boundary" {
  with_server(() => {
    message = each(
      untyped.replace("boundary=b", "boundary=b; report-type=disposition-notification"),
      untyped.replace("boundary=b", `boundary=b; report-type=""`),
      untyped.replace("multipart/report", "multipart/mixed"),
      untyped.replace("--b--\r\n", ""),
    )
    _ = put_list(all_three)
    _ = deliver(message)
    expect_newest_report(is_readable: false, suspended: 0)
    expect mailing_list() == all_three
  })
}

test "a report with no report-type is unreadable if its only status is in one that it encloses" {
  with_server(() => {
    message = "Content-Type: multipart/report; boundary=b\r\n\r\n"
      + "--b\r\n{attached(ann_failed)}\r\n--b--\r\n"
    _ = put_list(all_three)
    _ = deliver(message)
    expect_newest_report(is_readable: false, suspended: 0)
    expect mailing_list() == all_three
  })
}

// ## Words in a bounce's text

test "a sound report is read, though a line of its text begins with its type" {
  with_server(() => {
    _ = put_list(ann_and_bo)
    _ = deliver(
      each(
        sample_with_text("This notice is in the\r\nmultipart/report format."),
        sample_with_text("This notice is in the\r\n  multipart/report format."),
        sample_with_preamble("Multipart/report message follows.\r\n"),
      )
    )
    expect standing(ann).text_at("suspension.status") == "5.1.1"
    expect outcomes() == ["not-permanent", "suspended"]
  })
}

test "an enclosed report isn't read, though a line of its text begins with a status's type" {
  with_server(() => {
    _ = put_list(ann_and_bo)
    _ = deliver(
      cut_short_after(
        each(
          sample,
          sample.replace("Content-Type: multipart", "Content-Type:\r\n multipart"),
          sample_with_text("The details are in the\r\nmessage/delivery-status part."),
        )
      )
    )
    expect pat().get("/reports").text_at("reports.0.unreadable").contains("damaged")
    expect history().is_empty() and mailing_list() == ann_and_bo
  })
}
