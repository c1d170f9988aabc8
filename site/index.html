<!doctype html>
<html lang="en">
<head>
  <meta charset="utf-8">
  <meta name="viewport" content="width=device-width, initial-scale=1">
  <meta name="description" content="A check-in log for periodicals that predicts each next issue, finds the gaps and drafts the claims.">
  <link rel="icon" href="/icon.svg">
  <title>Arrival Register</title>
  %SCRIPTS%
  %STYLES%
</head>
<body></body>
</html>
