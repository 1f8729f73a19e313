# vintage
Tells which of several schemas an unlabeled document follows, and names the versions that can't be told apart.
