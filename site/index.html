<!doctype html>
<html lang="en">
<head>
  <meta charset="utf-8">
  <meta name="viewport" content="width=device-width, initial-scale=1">
  <title>Worth the Trip to Market</title>
  <meta name="description" content="When did it pay to carry maize to another town, and how quickly did the chance close?">
  %SCRIPTS%
  %STYLES%
</head>
<body></body>
</html>
