<!doctype html>
<html lang="en">
<head>
  <meta charset="utf-8">
  <meta name="viewport" content="width=device-width, initial-scale=1">
  <title>The Word of Mouth Snowball</title>
  <meta name="description" content="Roll a record of invitations into a snowball, and see whose absence would have cost the most followers.">
  %SCRIPTS%
  %STYLES%
</head>
<body></body>
</html>
