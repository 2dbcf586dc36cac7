// Reports in labeled lines, and in flowed mail.
import server/scenarios
import ../main { expect_output, mail, report }

test "an id line starts a new report after the same label, or after a reading" with scenarios {
  reports: List<Text> = [
    "Sample ID: B-1",
    report("B-2", "600 psig", "41 mg/L"),
    "Sample: B-3\nPressure: 600 psig\nSilica: 42 mg/L",
  ]

  output = """
    Found 2 reports in 1 message: 2 kept, 2 at risk.

    At risk of steam carryover
    Message  Sent (UTC)        Sample  Pressure (psig)  Silica (mg/L)  Limit (mg/L)
    #1       2027-01-04 09:00  B-2                 600             41            40
    #1       2027-01-04 09:00  B-3                 600             42            40

    Not checked: couldn't be read
    Message  Subject  Reason
    #1       Results  sample B-1: the pressure is missing
    """
  expect_output([mail(reports)], 1, output)
}

test "a second id line doesn't take the readings, or make another sample a copy" with scenarios {
  reports = ["B-1", "B-2"].map(id => report("{id}\nSample: Boiler water", "600 psig", "99 mg/L"))
  page = "<table><tr><td>Sample no<td>1<tr><td>Sample ID<td>B-3"
    + "<tr><td>Pressure<td>600 psig<tr><td>Silica<td>99 mg/L</table>"
  output = """
    Found 0 reports in 2 messages: 0 kept, 0 at risk.

    Not checked: couldn't be read
    Message  Subject  Reason
    #1       Results  the sample id is given more than once
    #1       Results  the sample id is given more than once
    #2       Results  the sample id is given more than once
    """
  mailbox = [mail(reports), mail([page], content_type: "text/html")]
  expect_output(mailbox, 3, output)
}

test "long ids keep their ends in flowed mail" with scenarios {
  place = "Unit 2 north boiler continuous blowdown line at the cooler outlet"
  reports = ["A", "B"].map(bottle => {
    "Sample ID: {place} \nbottle {bottle}\nDrum pressure: 900 psig\nSilica: 45 mg/L"
  })

  mailbox = [mail(reports, content_type: "text/plain; format=flowed")]
  output = """
    Found 2 reports in 1 message: 2 kept, 2 at risk.

    At risk of steam carryover
    Message  Sent (UTC)        {"Sample".pad_end(74)}  Pressure (psig)  Silica (mg/L)  Limit (mg/L)
    #1       2027-01-04 09:00  {place} bottle A              900             45            20
    #1       2027-01-04 09:00  {place} bottle B              900             45            20
    """
  expect_output(mailbox, 1, output)
}

test "a wrapped reading is joined, but a labeled line or unmarked text isn't" with scenarios {
  wrapped = "> Sample ID: B-1\n> Drum pressure: 900 psig\n> Silica (mg/L): 4 \n> 5"
  padded = "Here they are. \nSample ID: B-2 \nDrum pressure: 900 psig \nSilica: 21 mg/L"
  unmarked = "Sample ID: B-3 \nThanks for sending it.\nDrum pressure: 900 psig\nSilica: 22 mg/L"
  mailbox = [
    mail([wrapped], content_type: "text/plain; format=flowed; delsp=yes"),
    mail([padded], day: 5, content_type: "text/plain; format=flowed"),
    mail([unmarked], day: 6),
  ]

  output = """
    Found 3 reports in 3 messages: 3 kept, 3 at risk.

    At risk of steam carryover
    Message  Sent (UTC)        Sample  Pressure (psig)  Silica (mg/L)  Limit (mg/L)
    #1       2027-01-04 09:00  B-1                 900             45            20
    #2       2027-01-05 09:00  B-2                 900             21            20
    #3       2027-01-06 09:00  B-3                 900             22            20
    """
  expect_output(mailbox, 1, output)
}
