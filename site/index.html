<!doctype html>
<html lang="en">
<head>
  <meta charset="utf-8">
  <meta name="viewport" content="width=device-width, initial-scale=1">
  <meta name="description" content="An election night desk that shows what the trailing candidate would need from the uncounted ballots, and where.">
  <title>What the Uncounted Must Do</title>
  %SCRIPTS%
  %STYLES%
</head>
<body></body>
</html>
