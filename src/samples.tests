// What the tests share.
import ./policy { Policy }

pub const policy_json: [u8] = embed "../examples/policy.json"
pub const ann_json: [u8] = embed "../examples/ann.json"

pub fn sample_policy() -> Policy { Policy.from_json(policy_json) }
