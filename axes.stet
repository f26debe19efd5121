// Plans how to rearrange arrays, from an expression such as "batch (h w) c -> batch c h w".

pub module

import ./src/errors

pub type BadGroup = errors.BadGroup

pub type Use = errors.Use

pub type EllipsisUse = errors.EllipsisUse

pub type InputAxis = errors.InputAxis

pub type Source = errors.Source

pub type WrongRank = errors.WrongRank

pub type WrongInputCount = errors.WrongInputCount

pub type Error = errors.Error
pub type Span = errors.Span
pub type SyntaxProblem = errors.SyntaxProblem
