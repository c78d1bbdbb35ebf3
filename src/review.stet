// Why a title has no total. Each name is printed as it is, and README.md explains them.
pub type Reason = unclear_number | not_whole | too_large
