// Reduces a report to what identifies its bug.
import json { Json }
import sha256
import ./calls
import ./report { Report }

pub type Digest = [u8; 32]

// Reports with the same signature are the same bug.
pub data Signature is Json { error: Text, calls: List<Text> }

pub fn Signature.of(report: Report) -> Signature {
  Signature { error: report.error, calls: report.stack.filter_map(frame => calls.name_of(frame)) }
}

pub fn Signature.digest(self) -> Digest { sha256.sha256(json.encode(self)) }
