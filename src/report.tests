test describe_drift {
  :too_few, :too_few             => "too few"
  :too_few, :not_found           => "too few"
  :too_few, :found(:level)       => "after"
  :not_found, :too_few           => "too few"
  :not_found, :not_found         => "no"
  :not_found, :found(:level)     => "after"
  :found(:level), :too_few       => "before"
  :found(:level), :not_found     => "before"
  :found(:level), :found(:level) => "both"
}
