import ./helpers

fn kinds(text: Str) -> List<Kind> { helpers.kinds(recognize, text) }

test "a command is a name after a backslash, mostly with an argument" {
  expect kinds(`\documentclass[a4paper]{article}`) == [:declaration]
  expect kinds(`\section*{Bees}`) == [:section]
  expect kinds(each(`so \emph{busy}`, `\item Bees`)) == [:command]
  expect kinds(`\buzz{loud}`) == [:unknown_command]
  expect kinds(each(`C:\include\title`, `printf("\n{%d}")`, `\`)).is_empty()
  expect kinds(`% \section{Old}`) == [:comment]
}

test "an environment ends with its own name" {
  expect kinds(`\begin{quote} x \end{quote}`) == [:paired_environment, :paired_environment]
  expect kinds(`\begin{quote} x \end{verse}`) == [:unpaired_tag, :unpaired_tag]
}

test "a reference counts if it has a label" {
  expect kinds(`\ref{a} \label{a}`) == [:definition, :resolved_reference]
  expect kinds(`\ref{b} \label{a}`) == [:definition, :unresolved_reference]
}
