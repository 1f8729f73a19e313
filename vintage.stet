// Tells which of several schemas an unlabeled document follows.

pub module
