<!doctype html>
<html lang="en">
<head>
  <meta charset="utf-8">
  <meta name="viewport" content="width=device-width, initial-scale=1">
  <title>The Impatient Carillon</title>
  <meta name="description" content="A musical puzzle. Play a bell tune in few strikes, by letting a pinned drum ring the rest.">
  %SCRIPTS%
  %STYLES%
</head>
<body></body>
</html>
