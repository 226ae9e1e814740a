<!doctype html>
<html lang="en">
<head>
  <meta charset="utf-8">
  <meta name="viewport" content="width=device-width, initial-scale=1">
  <title>Slack in a Freight Train</title>
  <meta name="description" content="Nudge one wagon of a long toy train, and watch the bump run through its loose couplings.">
  %SCRIPTS%
  %STYLES%
</head>
<body></body>
</html>
