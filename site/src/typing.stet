// What has been typed in a field counts before the press that follows it.
