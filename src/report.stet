// What a fetch says about the rows that it delivered.

// A row is `shortened` if that's its only kind of trouble, and `failed` if it has any other.
pub type Status = ok | shortened | failed

pub type Trouble =
  | shortened(kept: Size, full_length: Size)
  | out_of_range
  | inexact
  | not_a_number
  | null_without_indicator
  | length_too_large(full_length: Size)
  | zero_byte(full_length: Size)
  | not_a_date
  | date_out_of_range
  | inexact_time

Trouble is Shown {
  fn text(self) -> Text {
    match self {
      :shortened(kept, full_length) => "only {kept} of {full_length} bytes fit"
      :out_of_range => "the number is out of the field's range"
      :inexact => "the field can't hold all of the number's digits"
      :not_a_number => "the text isn't a number"
      :null_without_indicator => "the value is null, and there's no indicator to say so"
      :length_too_large(full_length) => "the indicator can't hold a length of {full_length}"
      :zero_byte(full_length) =>
        "a zero byte would end the text early, and its full length is {full_length}"
      :not_a_date => "the text isn't a date"
      :date_out_of_range => "the date is out of the field's range"
      :inexact_time => "the field can't hold all of the time"
    }
  }
}

// Trouble with one field. `row` and `column` say where its value is in the batch, and `record` and
// `binding` say where it was going.
pub data Problem { row: Size, column: Size, record: Size, binding: Size, trouble: Trouble }

Problem is Shown {
  fn text(self) -> Text { "row {@row}, column {@column}: {@trouble}" }
}

pub type Report {
  // Record n holds row `first_row + n` of the batch.
  pub readonly first_row: Size,
  // There's one for each record that was filled.
  pub readonly statuses: List<Status>,
  // These are in order of record, and then of binding.
  pub readonly problems: List<Problem>,
}

// Whether each row's status is the worst of its problems.
pub spec fn Report.has_true_statuses(self) -> Bool {
  every record, status in @statuses { is_status(status, record, @problems) }
}

// Makes the report for `count` records. Each record's problems must be in order of binding.
pub fn summarize(first_row: Size, count: Size, take problems: List<Problem>) -> Report {
  claim result.first_row == first_row
    and result.statuses.size == count
    and result.has_true_statuses()
  claim every problem in result.problems { (old problems).has(problem) }
  claim every problem in old problems { result.problems.has(problem) }
  claim every index in 1..result.problems.size {
    result.problems[index - 1].record <= result.problems[index].record
  }

  statuses = statuses_of(count, problems)
  problems.sort_by_int(problem => problem.record)
  Report { first_row, statuses, problems }
}

fn statuses_of(count: Size, problems: [Problem]) -> List<Status> {
  claim result.size == count
  claim every record in 0..count { is_status(result[record], record, problems) }

  var statuses = List.filled(count, Status.ok)
  for problem in problems {
    if problem.trouble is not :shortened(_, _) {
      statuses[problem.record] = :failed
    } else if statuses[problem.record] is :ok {
      statuses[problem.record] = :shortened
    }
  }

  statuses
}

spec fn is_status(status: Status, record: Int, problems: [Problem]) -> Bool {
  has_trouble = any problem in problems { problem.record == record }
  has_error = any problem in problems {
    problem.record == record and problem.trouble is not :shortened(_, _)
  }

  (status is :ok) == (not has_trouble) and (status is :failed) == has_error
}
