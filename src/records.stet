// The format of the files in records/. Each is one line of JSON, for an admission or a recheck.
import json { Json }
import ./shelf { Change, Input }

pub type Record = admission(AdmissionRecord) | recheck(RecheckRecord)

// `gained` lists the checkpoints that the input added, restored or reached with fewer bytes.
pub data AdmissionRecord { input: Input, gained: List<Text> }
AdmissionRecord is Json { is_saved = true }

// This is numbered among the admissions, so that a release which doesn't know of rechecks meets it,
// can't read it and stops, even if it's already running.
pub data RecheckRecord { recheck: Map<Text, Change> }
RecheckRecord is Json { is_saved = true }

pub fn AdmissionRecord.encode(self) -> Text { "{json.encode(self)}\n" }

pub fn RecheckRecord.encode(self) -> Text { "{json.encode(self)}\n" }

// Returns none if it's neither kind of record.
pub fn decode(saved: [u8]) -> Record? {
  admission = json.decode_saved<AdmissionRecord>(saved) catch _ {
    return :recheck(json.decode_saved<RecheckRecord>(saved) catch _ { return none })
  }

  :admission(admission)
}
