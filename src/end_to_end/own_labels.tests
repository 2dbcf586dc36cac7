// A lab's own labels, from the file that --labels names.
import server/scenarios { CommandResult, run_command }
import ../main { error_result, mail, mail_with_csv, ppm_limits, report, run_on, with_tool }

test "a lab's own labels are read in the mail, and not in the table of limits" with scenarios {
  with_tool(() => {
    scenarios.write_file("labels", "label,means\nClient ID,sample\nDrum,pressure\nSi,silica\n")
    mailbox = mail(["Client ID: A\nDrum: 600 psig\nSi (ppb): 41000"])
    expect run_on(mailbox).exit_code == 3
    expect run_command("- limits --labels labels", input: mailbox)
      == run_on(mail([report("A", "600 psig", "41 ppm")]))
    scenarios.write_file("limits", "Drum (psig),limit (ppm)\n600,40\n")
    expect run_command("- limits --labels labels", input: mailbox).exit_code == 2
  })
}

test "a lab's own export is read with its own labels" with scenarios {
  own_labels = """
    label,means
    Client ID,sample
    Steam drum,pressure
    "Silica, reactive",silica
    Kieselsäure,silica
    Determinand,analyte
    Final,result
    UoM,unit
    SiO2,silica
    """
  rows = [
    "CLIENT_ID,Determinand,Final,UoM",
    "B-1,Steam drum,900,psig",
    `B-1,"Silica, Reactive",>100,mg/L`,
    "B-1,Feedwater silica,0.02,mg/L",
  ]

  lines = "Client ID: B-2\nSteam drum: 600 psig\nKieselsäure (ppb): 41000\n\n"
    + report("B-3", "600 psig", "10 mg/L")
  mailbox = mail_with_csv(rows) + mail([lines], day: 5, content_type: "text/plain; charset=utf-8")
  output = """
    Found 3 reports in 2 messages: 3 kept, 2 at risk.

    At risk of steam carryover
    Message  Sent (UTC)        Sample  Pressure (psig)  Silica (mg/L)  Limit (mg/L)
    #1       2027-01-04 09:00  B-1                 900           >100            20
    #2       2027-01-05 09:00  B-2                 600             41            40
    """
  with_tool(() => {
    scenarios.write_file("limits", ppm_limits)
    scenarios.write_file("labels", own_labels)
    expect run_command("- limits --labels labels", input: mailbox)
      == CommandResult { exit_code: 1, stdout: "{output}\n" }
  })
}

test "a bad file of labels stops the run" with scenarios {
  with_tool(() => {
    command = "inbox limits --labels labels"
    expect run_command(command) == error_result(`"labels": no such file or folder`)
    scenarios.write_file("labels", "label,means\nClient ID,sample\nBOILER_SILICA,pressure\n")
    expect run_command(command)
      == error_result(`"labels": line 3: the label "BOILER_SILICA" already means silica`)
    scenarios.write_file("labels", concat(["label,means\nKiesels", [0xe4], "ure,silica\n"]))
    expect run_command(command) is CommandResult { exit_code: 2, stdout: "", .. }
  })
}
