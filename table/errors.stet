// Why a call can fail, and the message for each reason.

part of nat

pub type ConfigError =
  | port_zero
  | empty_range
  | timeout_not_positive(Protocol)
  | negative_quarantine

ConfigError is Shown {
  fn text(self) -> Text {
    match self {
      :port_zero => "first_port can't be 0"
      :empty_range => "last_port can't be below first_port"
      :timeout_not_positive(protocol) => "{protocol.name}_timeout has to be more than 0"
      :negative_quarantine => "quarantine can't be negative"
    }
  }
}

// Why a table can't resume with a list of entries. It holds the first entry that's at fault.
pub type ResumeError =
  | out_of_range(Entry)
  | shared_port(Entry)  // An earlier entry has the same port and protocol.
  | shared_flow(Entry)  // An earlier entry has the same flow.

ResumeError is Shown {
  fn text(self) -> Text {
    match self {
      :out_of_range(entry) => "the entry on {port_name(entry)} is outside the range"
      :shared_port(entry) => "an earlier entry is on {port_name(entry)} too"
      :shared_flow(entry) => "the entry on {port_name(entry)} has the same flow as an earlier one"
    }
  }
}

fn port_name(entry: Entry) -> Text { "{entry.flow.protocol.name} port {entry.outer_port}" }

// Why a flow wasn't offered a port.
pub type Refusal =
  | already_mapped(u16)  // It has this outer port.
  | already_offered
  | awaiting_removal(u16)  // Its old entry, on this port, may be there until `expire` removes it.
  | quarantined(Duration)  // No port is available, but one leaves quarantine after this long.
  | eviction_failed  // The device may still have the evicted entry, so `expire` will try again.
  | full  // Every port is in use, and no mapping has reached its timeout.
  // Its host's count has reached this limit. The wait is how long until enough of the host's ports
  // have rested to bring it below, or none if all of those that are resting wouldn't be enough.
  | at_limit(u16, Duration?)

Refusal is Shown {
  fn text(self) -> Text {
    match self {
      :already_mapped(outer_port) => "the flow is already mapped to port {outer_port}"
      :already_offered => "the flow already has an offer"
      :awaiting_removal(outer_port) => "the flow's old entry on port {outer_port} isn't removed yet"
      :quarantined(wait) => "no outer port leaves quarantine for another {wait}"
      :eviction_failed => "the device didn't remove the evicted mapping's entry"
      :full => "every outer port is in use"
      :at_limit(limit, none) => "the host has reached its limit of {limit}"
      :at_limit(limit, some(wait)) => "the host has reached its limit of {limit} for another {wait}"
    }
  }
}

// Why a confirmed offer didn't become a mapping. After `failed` the flow can ask for a new offer at
// once, and after `no_answer` it has to wait until `expire` has had the entry removed.
pub type InstallError = failed | no_answer

InstallError is Shown {
  fn text(self) -> Text {
    match self {
      :failed => "the device couldn't install the entry"
      :no_answer => "the device didn't say whether it installed the entry"
    }
  }
}
