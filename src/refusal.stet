// Why a request was refused. The client is sent `ERR` and the case's name, and nothing has changed.
pub type Refusal = | already_arrived
