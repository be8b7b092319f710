// A TZif file that has leap-second records counts those seconds in all of its times. The rest of
// the program works in UTC, so times are converted as a file is read and written.
import ./times { Instant }

// From the file's time `occurrence` on, its times are `correction` seconds ahead of UTC's.
pub data Leap { occurrence: Int, correction: i32 }

pub Leap is Ordered

pub type LeapSeconds { pub readonly records: List<Leap> }
  claim are_valid(@records)

// Each correction differs from the last by one, but a final record may repeat it, as an expiry.
spec fn are_valid(records: [Leap]) -> Bool {
  (every leap in records { leap.occurrence >= 0 }) and every i in 1..records.size {
    step = records[i].correction - records[i - 1].correction
    records[i - 1].occurrence < records[i].occurrence
      and (step == 1 or step == -1 or (step == 0 and i == records.size - 1))
  }
}

pub table Invalid | message: Str {
  out_of_order    | "the leap seconds are out of order, or before 1970"
  bad_step        | "a leap-second correction doesn't differ by one from the last"
  no_such_second  | "a transition falls on a leap second, or the correction puts it out of range"
}

pub Invalid is Shown {
  fn text(self) -> Text { @message }
}

pub fn LeapSeconds.empty() -> LeapSeconds { LeapSeconds { records: [] } }

pub fn LeapSeconds.checked(take records: List<Leap>) -> LeapSeconds {
  claim succeeds == are_valid(old records)
  claim if succeeds { result.records == old records }

  if records.any(leap => leap.occurrence < 0) { fail Invalid.out_of_order }
  for i in 1..records.size {
    if records[i].occurrence <= records[i - 1].occurrence { fail Invalid.out_of_order }
    step = Int(records[i].correction) - records[i - 1].correction
    is_expiry = step == 0 and i == records.size - 1
    if step.abs() != 1 and not is_expiry { fail Invalid.bad_step }
  }

  LeapSeconds { records }
}

// Only version 4 allows a table that starts partway, or that ends with its expiry.
pub fn LeapSeconds.needs_version_4(self) -> Bool {
  // In earlier versions, every record is a leap of one second, counting from none.
  claim result == any i, leap in @records {
    step = leap.correction - (@records.get(i - 1)?.correction else 0)
    step != 1 and step != -1
  }

  first = @records.first() else return false
  count = @records.size
  first.correction is not 1 | -1 or @correction_after(count) == @correction_after(count - 1)
}

// Returns the correction that applies once `count` records have taken effect.
fn LeapSeconds.correction_after(self, count: Int) -> Int {
  if count > 0 { return @records[count - 1].correction }
  first = @records.first() else return 0
  Int(first.correction) - Int(first.correction).sign()
}

// Whether a file with these leap seconds gives this instant as that time.
pub spec fn LeapSeconds.stores(self, instant: Instant, file_time: Int) -> Bool {
  @subtract_correction(file_time) == instant and @add_correction(instant) == file_time
}

pub fn LeapSeconds.to_utc(self, file_time: Int) -> Instant {
  claim if succeeds { @stores(result, file_time) }
  claim every instant: Instant {
    if @stores(instant, file_time) { succeeds and result == instant }
  }

  if @subtract_correction(file_time) is some(instant) and @add_correction(instant) == file_time {
    return instant
  }

  fail Invalid.no_such_second
}

// A leap second has no instant, so it gets the one before it.
pub fn LeapSeconds.to_utc_rounded_down(self, file_time: i32) -> Instant {
  Int(file_time) - @correction_at(file_time)
}

// Whether a leap removes this second, so that no transition can be stored there.
pub fn LeapSeconds.removes(self, instant: Instant) -> Bool {
  @add_correction(instant) is some(file_time) and @subtract_correction(file_time) != instant
}

pub fn LeapSeconds.to_file_time(self, instant: Instant) -> Int {
  claim if succeeds { @stores(instant, result) }

  if @add_correction(instant) is some(file_time) and @subtract_correction(file_time) == instant {
    return file_time
  }

  fail Invalid.no_such_second
}

fn LeapSeconds.correction_at(self, file_time: Int) -> Int {
  claim if @records.size == 0 { result == 0 }
  claim every i, leap in @records {
    if leap.occurrence <= file_time
        and (i == @records.size - 1 or file_time < @records[i + 1].occurrence) {
      result == leap.correction
    }
  }

  @correction_after(@records.partition_point(leap => leap.occurrence <= file_time))
}

fn LeapSeconds.subtract_correction(self, file_time: Int) -> Instant? {
  file_time.checked_sub(@correction_at(file_time))
}

fn LeapSeconds.add_correction(self, instant: Instant) -> Int? {
  var count = @records.partition_point(leap => i128(leap.occurrence) - leap.correction < instant)

  // A leap that removes a second applies at once. One that adds a second applies after it.
  if @records.get(count) is some(next)
      and i128(next.occurrence) - @correction_after(count) <= instant {
    count += 1
  }

  instant.checked_add(@correction_after(count))
}
