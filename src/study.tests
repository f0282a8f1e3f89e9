test "by default no failed check is allowed, and ten quiet minutes end a session" {
  study = parse(`{"versions": ["A", "B"], "booths": ["booth-1"], "trials": 40}`)
  expect study.versions == ["A", "B"] and study.booths == ["booth-1"] and study.trials == 40
  expect study.allowed_failed_checks == 0 and study.patience() == 10m
}

test "a study that makes no sense is refused" {
  source = each(
    `{"versions": [], "booths": ["b"], "trials": 1}`,
    `{"versions": ["A", "A"], "booths": ["b"], "trials": 1}`,
    `{"versions": ["A", ""], "booths": ["b"], "trials": 1}`,
    `{"versions": ["A"], "booths": ["../b"], "trials": 1}`,
    `{"versions": ["A"], "booths": ["b"], "trials": 0}`,
    `{"versions": ["A"], "booths": ["b"]}`,
    `{"versions": ["A"], "booths": ["b"], "trials": 1, "allowed_failed_checks": -1}`,
    `{"versions": ["A"], "booths": ["b"], "trials": 1, "abandoned_after_seconds": 0}`,
    `{"versions": ["A"], "booths": ["b"], "trials": 1, "alowed_failed_checks": 1}`,
  )
  expect parse(source) fails json.Error { .. }
}
