// Runs the actions that follow a canary verdict, with retries, and refuses to promote a release
// until its rollbacks have succeeded.

pub module

import ./action
import ./retry
import ./status

pub type Retry = retry.Retry
pub type Verdict = action.Verdict
pub type Kind = action.Kind
pub type State = status.State
pub type Status = status.Status
