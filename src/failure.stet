// Why a run stopped, in words for its user.
pub data Failure { message: Text }
