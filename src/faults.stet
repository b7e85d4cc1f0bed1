// The records of a device's stray transfers.
import ./handles { DeviceId }
import ./transfer { FaultReason }
import ./translation { Direction }

// A transfer that was refused. None of its bytes moved.
pub data Fault {
  device: DeviceId,
  direction: Direction,
  address: u64,
  size: Size,
  // How far into the transfer the first bad byte is, and what's wrong with that byte.
  offset: Size,
  reason: FaultReason,
}

Fault is Shown {
  fn text(self) -> Text {
    attempt = "{@direction.name} {@size.with_noun("byte", "bytes")} at 0x{@address.hex(1)}"
    problem = match @reason {
      :not_mapped => "byte {@offset} isn't mapped"
      :not_permitted => "byte {@offset} wasn't lent for that"
      :detached => "it has been detached"
    }

    "device {@device.number} tried to {attempt}, but {problem}"
  }
}

// A device's faults, oldest first. `dropped` counts the later ones that there was no room for.
pub data FaultLog { records: List<Fault> = [], dropped: Int = 0 }

// Keeps one device's log until its driver takes it.
pub type FaultRecorder { pub readonly log: FaultLog = FaultLog {}, pub readonly limit: Size? }
  // However much a device strays, no more records are waiting than its limit allows.
  claim if @limit is some(most) { @log.records.size <= most }

pub fn FaultRecorder.new(limit: Size?) -> FaultRecorder { FaultRecorder { limit } }

// Whether the log has gained this fault, or counted it as dropped because the records were full.
pub spec fn FaultRecorder.has_recorded(self, before: FaultRecorder, fault: Fault) -> Bool {
  is_full = before.limit is some(most) and before.log.records.size >= most
  @limit == before.limit
    and @log.dropped == before.log.dropped + Int(is_full)
    and @log.records == if is_full { before.log.records } else { before.log.records + [fault] }
}

pub fn FaultRecorder.record(edit self, fault: Fault) {
  claim @has_recorded(old self, fault)

  if @limit is some(most) and @log.records.size >= most {
    count_dropped(edit @log)
  } else {
    @log.records.push(fault)
  }
}

// This is a function of its own so that claims can allow its overflow, after 2^63 faults.
pub fn count_dropped(edit log: FaultLog) { log.dropped += 1 }

pub fn FaultRecorder.take_log(edit self) -> FaultLog { replace(edit @log, FaultLog {}) }
