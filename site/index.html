<!doctype html>
<html lang="en">
<head>
  <meta charset="utf-8">
  <meta name="viewport" content="width=device-width, initial-scale=1">
  <title>Which Plan Gets It</title>
  <meta name="description" content="Place features into price plans one at a time, and see which customers move up, move down or walk away.">
  %SCRIPTS%
  %STYLES%
</head>
<body></body>
</html>
