From results@lab.example Mon Jan  4 09:00:05 2027
From: Riverside Lab <results@lab.example>
Date: Mon, 4 Jan 2027 09:00:00 +0000
Subject: Boiler water results

Sample ID: B-101
Drum pressure: 675 psig
Silica: 38 mg/L

Sample ID: B-102
Drum pressure: 900 psig
Silica: 20 mg/L

From results@lab.example Mon Jan  4 15:30:05 2027
From: Riverside Lab <results@lab.example>
Date: Mon, 4 Jan 2027 15:30:00 +0000
Subject: Resending B-101

Sample ID: B-101
Drum pressure: 675 psig
Silica: 38.0 ppm

From results@lab.example Tue Jan  5 08:15:05 2027
From: Riverside Lab <results@lab.example>
Date: Tue, 5 Jan 2027 08:15:00 +0000
Subject: Tuesday's results
MIME-Version: 1.0
Content-Type: multipart/mixed; boundary=part

--part
Content-Type: text/plain

Please see the attachments.
--part
Content-Type: text/csv
Content-Disposition: attachment; filename=results.csv

Sample ID,Drum pressure (psig),pH,Silica (ppb)
B-102,900,9.6,22500
B-103,1650,9.4,900
--part
Content-Type: application/pdf
Content-Disposition: attachment; filename=B-104.pdf
Content-Transfer-Encoding: base64

JVBERi0xLjQK
--part--
