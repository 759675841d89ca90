<!doctype html>
<html lang="en">
<head>
  <meta charset="utf-8">
  <meta name="viewport" content="width=device-width, initial-scale=1">
  <title>Same Voters, Different Winners</title>
  <meta name="description" content="Drag candidates across a map of opinion while five voting methods count the same 45 voters.">
  %SCRIPTS%
  %STYLES%
</head>
<body></body>
</html>
