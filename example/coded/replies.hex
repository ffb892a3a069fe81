# A 1210 that declines the first purchase with 116. The old system gets 0210 and 51.
31323130 30323230303030303032383038303030 30313037303933303030 303030303030303030303031 313136 54312020202020202020202020202020 4D4144
# A 1110 that answers the authorization with 118, which has no row.
31313130 30323230303030303032383030303030 30313037303933303030 303030303030303030303034 313138 54312020202020202020202020202020
