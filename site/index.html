<!doctype html>
<html lang="en">
<head>
  <meta charset="utf-8">
  <meta name="viewport" content="width=device-width, initial-scale=1">
  <title>Read the Wind by Eye</title>
  <meta name="description" content="A kite is towing your bathtub across a bay. Read the flag, the ripples and the spray, and draw the true wind.">
  %SCRIPTS%
  %STYLES%
</head>
<body></body>
</html>
