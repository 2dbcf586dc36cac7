Found 5 reports in 3 messages: 4 kept, 2 at risk.

At risk of steam carryover
Message  Sent (UTC)        Sample  Pressure (psig)  Silica (mg/L)  Limit (mg/L)
#1       2027-01-04 09:00  B-101               675             38            35
#3       2027-01-05 08:15  B-102               900           22.5            20

Conflicts
Message  Sent (UTC)        Sample  Pressure (psig)  Silica (mg/L)  First reported as
#3       2027-01-05 08:15  B-102               900           22.5  900 and 20 in #1

Not checked: pressure outside 300 to 1500 psig
Message  Sent (UTC)        Sample  Pressure (psig)  Silica (mg/L)
#3       2027-01-05 08:15  B-103              1650            0.9

Not checked: couldn't be read
Message  Subject            Reason
#3       Tuesday's results  attachment B-104.pdf: this kind of file can't be read

Duplicates dropped
Message  Sent (UTC)        Sample  Pressure (psig)  Silica (mg/L)  Copy of
#2       2027-01-04 15:30  B-101               675             38  #1
