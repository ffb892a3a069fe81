# Approves the first purchase, and echoes nothing.
30323130 30323230303030303036383030303030 30313037303933303030 303030303030303030303031 413030303137 3030 43415341303120202020202020202020
# Could answer either of two purchases.
30323130 30323230303030303032383030303030 30313037303933303030 303030303030303030303033 3030 43415341303120202020202020202020
# Approves 600.00 of the 900.00, with a risk score that only the new system knows.
30313130 31323230303030303032393030303030 30303030303030303030303630303030 30313037303933303030 303030303030303030303034 3130 43415341303120202020202020202020 303132
# Answers the request that was refused.
30323130 30323230303030303032383030303030 30313037303933303030 303030303030303030303032 3030 43415341303120202020202020202020
