// Runs the actions that follow a canary verdict, with retries, and refuses to promote a release
// until its rollbacks have succeeded.

pub module

import ./retry

pub type Retry = retry.Retry
