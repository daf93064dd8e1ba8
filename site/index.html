<!doctype html>
<html lang="en">
<head>
  <meta charset="utf-8">
  <meta name="viewport" content="width=device-width, initial-scale=1">
  <title>Mail Forwarding Request</title>
  <meta name="description" content="Test a household's forwarding instructions on sample envelopes, so that mail for those staying behind isn't sent away.">
  %SCRIPTS%
  %STYLES%
</head>
<body></body>
</html>
